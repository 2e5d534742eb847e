# Reviews

## 2027-01-07, of 99cf74e

I tried about 130 small documents on the edges of the rules, with and without a glossary and `-i`,
and 300 KB of real Markdown. 32,000 runs on random markup and odd Unicode gave no panic, and no
listed place that missed its use's first letter. Every tenth was accepted, and then passed. I also
tried a baseline that's cut short, linked, inside the manual or written by six runs at once, a file
named twice, the report piped back in, test/large.sh and 15 other shapes of large input.

I found five bugs, all in reading Markdown, and none in the voting, `-i` or baselines.

### Bugs, worst first

In 1, 2 and 5, the glossary is `ban: whitelist`, and the command is `terms -g glossary.txt a.md`.

**1. A line of tildes in `<pre>` hides the rest of the file.** Compilers and Python underline their
errors this way.

    <pre>
    x = a + b;
        ~~~^~~
    </pre>

    Edit the whitelist.

It should list `a.md:6:10: whitelist` and exit with 1, since the code ends at `</pre>`. It prints
nothing and exits with 0. Later headings and paragraphs go unread too, and without the tildes
they're read. A lone line of three backticks inside `<!--` and `-->` does the same.

**2. A lone backtick in a table's cell hides the rows up to the next backtick.**

    | Key | Action |
    |---|---|
    | Ctrl+` | Open the terminal |
    | Ctrl+W | Edit the whitelist |
    | Ctrl+Shift+` | New terminal |

It should list `a.md:4:21: whitelist` and exit with 1, since code can't run from one row to another.
It prints nothing and exits with 0. If the last row has `` `whitelist` `` as real code instead, that
is listed, and the use in prose still isn't.

**3. A tag with `>` or `<` in an attribute is partly read as prose, and outvotes the authors.**

    <img alt="Settings > Account" id="signin" class="signin">

    Use the sign-in page.

There's nothing to report, since README.md says that markup isn't prose. It prints
`Use "signin" (majority)`, 2 to 1, and lists the only real use, `a.md:3:9: sign-in`. Without the `>`
in the quotes it passes. In a .mdx file, `onChange={(v) => save(v)}` or `icon={<Lock />}` before
such attributes does the same.

**4. A capital that starts a sentence on the line under a picture makes a variant.**

    ![The main screen](a.png)
    Widgets appear here. Add widgets, or remove widgets.

There's nothing to report, by SPEC.md and rule 5 of NOTES.md. It prints `Use "widgets" (majority)`,
lists `a.md:2:1: Widgets` and exits with 1. With a blank line under the picture it passes.

**5. A footnote's second paragraph isn't read.**

    Text.[^1]

    [^1]: First paragraph.

        Edit the whitelist.

It should list `a.md:5:14: whitelist` and exit with 1, since that indent is how a footnote goes on.
It prints nothing and exits with 0.

### For the owner to decide

These look deliberate, or aren't promised either way. I saw each, and each could hurt a user.

- **A forgotten path empties the baseline.** Where standard input is empty, as it often is in a
  script, `terms -b accepted.txt --prune` drops every line and exits with 0. A plain check passes
  there too. Should empty input be refused, as an empty folder is?
- **Some text escapes a ban with no warning.** That's so for `**white**list` and `white&shy;list`,
  and for the words between two quotations that open with backticks. In a .txt file, it's so for all
  between two lines of `---` at the top, if the first line there is like "Chapter 1: Setup".
- **With `-i`, an unreported phrase can hide a real finding.** "Use the sign-in-page and the
  sign-in-page. Use signin, signin." gives a tie. Write the first as "Sign-In-Page", and `-i` prints
  nothing, though the user wanted to settle hyphens first.
- **The gaps that NOTES.md admits in SPEC.md's rules are real.** "Widgets" makes a variant after
  `**Note**`, and on the line under a plain "Getting started". Wrapping the paragraph "Open Web App
  now." after "Web" turned a tie between "Web App" and "web app" into a majority.
- **Some syntax for site generators counts as prose.** `## Sign-in {#signin}` ties with itself, and
  `{/* signin */}` in MDX and `{{< signin >}}` each vote. So does indented code in a list item.
- **"Never spelled out" can be untrue to a reader.** It's said of "single sign-on (SSO; see below)",
  of "Key Management Service (AWS KMS)", and of an abbreviation that its bracket has as code.
- **A saved report votes.** After `terms manual > manual/report.txt`, the next run counts its words.

## 2027-01-07, of 6dea2db

This looks where the review above didn't. I tried about 160 small documents on abbreviations, the
glossary, endings and plain text, and odd command lines. I rewrote 1,500 random documents in ten
ways each, such as wrapped, with CRLF, quoted, listed and in callouts. Seven reports changed, and
each had a first line that looks like a title, which NOTES.md admits. Ten large inputs of up to 6 MB,
such as embedded pictures, lists of names and logs, each took under 7 s. Nothing panicked.

I found nine more bugs. The five above are still open, since the code hasn't changed.

### Bugs, worst first

The command is `terms a.md`, with `-g glossary.txt` where a rule is given.

**1. The majority outranks the glossary in an abbreviation's long form.** The rule is
`ban: master node -> main node`.

    Start the master node (MN). Stop the master node (MN).
    Check the main node (MN).

It should never advise the banned phrase, since SPEC.md says that the glossary always outranks the
majority. After `Use "main node" (glossary)`, it prints `MN is spelled out inconsistently. Use
"master node" (majority)`, and lists the one right use, `a.md:2:11: main node`.

**2. A ban misses the -ed of a word that ends in "ee".** The rule is `ban: guarantee`.

    Delivery is guaranteed.

It should list `a.md:1:13: guaranteed` and exit with 1, since README.md says that a rule covers -ed,
and NOTES.md has no such exception. It prints nothing and exits with 0, though it finds "guarantees"
and "guaranteeing". Bans on "agree" and "free" miss "agreed" and "freed" too.

**3. A ban on a common word is ignored if the glossary has it in capitals first.** The rule is
`ban: SHALL, shall`.

    The client shall retry.

It should list `a.md:1:12: shall` and exit with 1, since that very spelling is banned. It prints
nothing and exits with 0, and so it does with the bans on two lines. `ban: shall, SHALL` finds it.
Likewise `ban: am -> AM` passes "9 am", though `ban: pm -> PM` finds "9 pm". And
`ban: US -> United States` passes "The US's rules", though a ban on UK finds "UK's".

**4. The long form that's called the majority is just the first that was written.**

    Use single signon (SSO), single sign-on (SSO) or single sign-on (SSO).
    Never same sign-on (SSO).

It should advise "single sign-on", which has two uses to one. It prints `Use "single signon"
(majority)` with a count of 3, straight after listing that "signon" as wrong. It does so even under
`prefer: single sign-on`. If the first is "Single sign-on" at a sentence's start, it advises that
capital, and then lists it as a variant once the author has followed the advice.

**5. A short plural in capitals reverses a vote.**

    # TODOS

    Add a to-do. List the to-dos, and sort the to-dos. Add a todo, or a todo.

The three uses of "to-do" should be counted together, as they are without the heading, since
NOTES.md says that an ending alone is no mistake. Whether or not the heading votes, "todo" can't
win. It prints both `Use "to-dos" (majority)` and `Use "todo" (majority)`, and lists `a.md:3:7:
to-do` as wrong.

**6. A line break hides a phrase that ends in a number.** The rule is `ban: Python 2`.

    We no longer support Python
    2. Upgrade first.

It should list `a.md:1:22: Python 2` and exit with 1, as it does on one line, since SPEC.md says that
a phrase matches across a line break. This is one paragraph in Markdown, where only a list that
starts at 1 can interrupt one. It prints nothing and exits with 0. So it does for "(such as Python"
with "2) fail." on the next line.

**7. "for loop" doesn't compete with "for-loop".**

    Write a for-loop, then a for loop and another for loop.

It should list `a.md:1:9: for-loop` and exit with 1, since README.md says that common words compete
"if someone wrote the same words with hyphens". It prints nothing and exits with 0, though it reports
"if-statement" in the same way. It also misses "for profit", "a priori" and "to do list".

**8. "OSes" isn't taken for the plural of OS.**

    It runs on two operating systems (OSes). Pick an OS.

There's nothing to report, as with "(OSs)", since this is one of README.md's ways of spelling out. It
prints `OS is never spelled out` and exits with 1. It also passes "Most OSes work. Pick an operating
system (OS).", where "OSes" is an early use.

**9. A pair of abbreviations isn't spelled out by the bracket after it.**

    Set up CI/CD (continuous integration/continuous delivery).

There's nothing to report, as with "continuous integration/continuous delivery (CI/CD)", since
README.md allows either order. It says that CI and CD are never spelled out, and exits with 1. The
same goes for TCP/IP, even if the glossary has both long forms.

### For the owner to decide

These look deliberate, or aren't promised either way. I saw each, and each could hurt a user.

- **A second glossary silently replaces the first.** `terms -g company.txt -g team.txt a.md` passes
  a word that company.txt bans. Should it be refused, or should both apply?
- **A glossary word turns off the check of every compound that has it.** "API key" beside "API-key"
  is reported, but not once `prefer: API` is added, which README.md suggests for known abbreviations.
- **Some forms escape a rule with no warning.** `ban: log in` passes "logged in", `ban: click on`
  passes "clicks on", and `prefer: Node.js` passes "NodeJS". A ban on "whitelist" passes it in
  Chinese text with no spaces, and in UTF-16 with no byte order mark, which isn't refused.
- **A plural competes with another abbreviation.** With two "IDs" and one "intrusion detection system
  (IDS)", it advises changing IDS to "IDs". If the glossary has IDS and ID, it advises the reverse.
- **Some long forms are wrongly called inconsistent.** "point of sale (POS)" ties with "points of
  sale (POS)", and "command-line interface (CLI)" with "Install the client (CLI)".
- **More is untruly "never spelled out".** It's said of "Amazon Web Services™ (AWS)", of "single
  sign-on[^1] (SSO)" and of "cross-site scripting (XSS)". Under `abbreviation: k8s = Kubernetes`,
  it's said of k8s after a sentence that starts "K8s (Kubernetes)".
- **More capitals make variants.** "Widgets" does at a sentence's start in a .txt file, under a
  heading that's underlined with `^^^` or `───`, or after an `o` bullet. So do "Studio" in a sentence
  that starts "Visual Studio", and both capitals of the name "Proof of Concept".
- **Some prose is skipped.** "HTTP/1.1" is taken for a path, so it's no early use of HTTP. Front
  matter that ends in `...`, as YAML allows, hides the text up to the next `---` rule.
