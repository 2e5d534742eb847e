# Reviews

## 2027-01-07, of 99cf74e

I tried about 130 small documents on the edges of the rules, with and without a glossary and `-i`,
and 300 KB of real Markdown. 32,000 runs on random markup and odd Unicode gave no panic, and no
listed place that missed its use's first letter. Every tenth was accepted, and then passed. I also
tried a baseline that's cut short, linked, inside the manual or written by six runs at once, a file
named twice, the report piped back in, test/large.sh and 15 other shapes of large input.

I found five bugs, all in reading Markdown, and none in the voting, `-i` or baselines.

### Bugs, worst first

In 1, 2 and 5, the glossary is `ban: whitelist`, and the command is `terms -g glossary.txt a.md`.

**1. A line of tildes in `<pre>` hides the rest of the file.** Compilers and Python underline their
errors this way.

    <pre>
    x = a + b;
        ~~~^~~
    </pre>

    Edit the whitelist.

It should list `a.md:6:10: whitelist` and exit with 1, since the code ends at `</pre>`. It prints
nothing and exits with 0. Later headings and paragraphs go unread too, and without the tildes
they're read. A lone line of three backticks inside `<!--` and `-->` does the same.

**2. A lone backtick in a table's cell hides the rows up to the next backtick.**

    | Key | Action |
    |---|---|
    | Ctrl+` | Open the terminal |
    | Ctrl+W | Edit the whitelist |
    | Ctrl+Shift+` | New terminal |

It should list `a.md:4:21: whitelist` and exit with 1, since code can't run from one row to another.
It prints nothing and exits with 0. If the last row has `` `whitelist` `` as real code instead, that
is listed, and the use in prose still isn't.

**3. A tag with `>` or `<` in an attribute is partly read as prose, and outvotes the authors.**

    <img alt="Settings > Account" id="signin" class="signin">

    Use the sign-in page.

There's nothing to report, since README.md says that markup isn't prose. It prints
`Use "signin" (majority)`, 2 to 1, and lists the only real use, `a.md:3:9: sign-in`. Without the `>`
in the quotes it passes. In a .mdx file, `onChange={(v) => save(v)}` or `icon={<Lock />}` before
such attributes does the same.

**4. A capital that starts a sentence on the line under a picture makes a variant.**

    ![The main screen](a.png)
    Widgets appear here. Add widgets, or remove widgets.

There's nothing to report, by SPEC.md and rule 5 of NOTES.md. It prints `Use "widgets" (majority)`,
lists `a.md:2:1: Widgets` and exits with 1. With a blank line under the picture it passes.

**5. A footnote's second paragraph isn't read.**

    Text.[^1]

    [^1]: First paragraph.

        Edit the whitelist.

It should list `a.md:5:14: whitelist` and exit with 1, since that indent is how a footnote goes on.
It prints nothing and exits with 0.

### For the owner to decide

These look deliberate, or aren't promised either way. I saw each, and each could hurt a user.

- **A forgotten path empties the baseline.** Where standard input is empty, as it often is in a
  script, `terms -b accepted.txt --prune` drops every line and exits with 0. A plain check passes
  there too. Should empty input be refused, as an empty folder is?
- **Some text escapes a ban with no warning.** That's so for `**white**list` and `white&shy;list`,
  and for the words between two quotations that open with backticks. In a .txt file, it's so for all
  between two lines of `---` at the top, if the first line there is like "Chapter 1: Setup".
- **With `-i`, an unreported phrase can hide a real finding.** "Use the sign-in-page and the
  sign-in-page. Use signin, signin." gives a tie. Write the first as "Sign-In-Page", and `-i` prints
  nothing, though the user wanted to settle hyphens first.
- **The gaps that NOTES.md admits in SPEC.md's rules are real.** "Widgets" makes a variant after
  `**Note**`, and on the line under a plain "Getting started". Wrapping the paragraph "Open Web App
  now." after "Web" turned a tie between "Web App" and "web app" into a majority.
- **Some syntax for site generators counts as prose.** `## Sign-in {#signin}` ties with itself, and
  `{/* signin */}` in MDX and `{{< signin >}}` each vote. So does indented code in a list item.
- **"Never spelled out" can be untrue to a reader.** It's said of "single sign-on (SSO; see below)",
  of "Key Management Service (AWS KMS)", and of an abbreviation that its bracket has as code.
- **A saved report votes.** After `terms manual > manual/report.txt`, the next run counts its words.
