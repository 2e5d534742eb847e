# Notes

## Rules that must always hold
1. The glossary outranks the majority, however many authors disagree with it. No advice about a term
   or a long form goes against it.
2. A tie names no winner, and a winner has more uses than any other spelling.
3. The longest matching phrase wins, and a line break inside it changes nothing.
4. Each occurrence is counted once.
5. A capital that merely starts a sentence never makes a variant.
6. Every minority use is listed, at the place where it's written, unless a baseline accepts it.
7. An abbreviation is reported if it's used before it's spelled out, or is spelled out in two ways,
   unless a baseline accepts those uses.
8. A glossary rule finds its phrase with any spacing, common words or not.
9. A sentence in a tab, a callout or an MDX component gets the same findings as it would in a
   paragraph of its own, at the place where it's written. Fenced code there is still skipped.
10. Nothing inside code or a comment changes how the text after its end is read.
11. A baseline never changes a count or a piece of advice, or hides more uses of a kind and text in
    a file than it accepts. Pruning never makes it accept more.
12. Straight after `--accept`, the same check passes, whatever the files are called.
13. A baseline is written whole or not at all, and no other file changes.
14. With `--ignore-case`, and only with it, spellings that differ only in capitals are one spelling
    for rules 2 and 6. Rivals that differ in spacing or hyphens still compete. The option never
    changes which words make up a use, a finding about an abbreviation, or which uses are listed
    under the glossary's advice.

## Other rules that a user would notice
**Groups**
- Only groups with something to list are printed, in order of first use. Abbreviations come last.
- Advice keeps a final dot if the glossary has one anywhere that it prefers that spelling. Matching
  and the rows ignore it.
- A majority needn't be more than half. In a tie, every use is listed, except one that would be
  right whichever spelling won.
- A phrase's length is measured in letters. Of two equally long phrases that overlap, the earlier
  wins. To protect a longer phrase from a ban inside it, put it in the glossary too.
- Words with spaces between them are a term only if the glossary has them, or someone wrote them as
  one word, a whole hyphenated compound or a capitalized name.
- Outside the glossary, a phrase that's always written one way doesn't take words from shorter ones.
- Punctuation, code, a footnote's label, a new block or a new file ends a phrase. A hyphen at a
  line's end is a hyphen, and a backslash there is just a line break. `<br>` starts a new block.

**Common words** (src/english.stet lists them)
- Without a glossary rule, common words and single letters have no variants ("IT" and "it"), and
  nor do chance pairs ("a long" and "along"). A rule on "US" doesn't cover "us".
- A common word only keeps a phrase from competing with one word if no hyphen joins it to the rest,
  so "how-to guide" competes with "howtoguide". "in", "on", "up", "out", "off" and "over" never do,
  so "set up" competes with "setup". "can not" also competes with "cannot".
- Such a phrase does compete if someone wrote it with hyphens, as "as is" does with "as-is", unless
  it begins with a chance pair. The hyphens have to be a whole compound's or a name's, between the
  same words: "no-table" does nothing for "not able".
- A name that has a common word is still compared with its other spaced uses, as "My Account" is
  with "my account".

**Endings**
- An ending alone is no mistake: "sign-ins" counts as the spelling "sign-in".
- Only a phrase's last word loses an ending, and it loses only one. So `ban: log in` passes "logged
  in", and "sub-settings" isn't counted with "subset".
- It only loses one if the term also appears without it, in the documents or the glossary. So
  "e-mails" doesn't compete with "emailed" unless the bare word appears too, and "caring" is taken
  for "car" if nobody wrote "care".
- A term keeps its endings if the glossary would only object to it without one. So under `ban: warn`
  the advice is "warnings", and not "warning".
- A rule on a phrase with an ending doesn't cover the bare phrase. A ban on "whitelists" misses
  "whitelist", and "web service (WS)" differs from the glossary's "web services".
- A word of up to five letters keeps a capital S, as HTTPS does. There a letter beyond ASCII counts
  as two or more. It loses the S in just two cases:
  - The term has a ban with a small letter in its last word. So `ban: open bug` finds "open BUGS",
    and `ban: http` finds HTTPS, unless the glossary has HTTPS too.
  - The word has three or more letters, and ends a longer phrase that's all capitals. So
    `ban: PLAIN HTTP` lists a shouted "PLAIN HTTPS", which can't be told from "WHITE LISTS". But if
    the term's bans all have a small letter before their last word, only a possessive's S comes off.
    So `ban: plain HTTP` passes "PLAIN HTTPS", though `ban: plan B` finds "PLAN B'S".
- If a term has five letters or fewer, and the documents and the glossary only write its bare form
  in capitals, a word loses -ed or -ing to become it only if it has those capitals too, or if some
  spelling of the term is banned. So "added" isn't a use of "AD". A digit counts as a letter.
- A word only loses -ed or -ing if a vowel is left, or if the ending is small and follows capitals,
  as in "SSHed". One that ends in "eed" may lose its d if it has five or more letters. So "freed" is
  a use of "free", but "feed" isn't one of "fee".
- A common word only loses an ending to become another: "does" is a use of "do", but "has" isn't
  one of "HA". A single letter only loses 's, or an s if it's a capital, as in "plan Bs".

**Capitals**
- A colon, a dash, an opening quote, a `(`, a list item and a table cell each start a sentence. So
  does a dash or an opening quote that's written by name, as `&mdash;` is. An item may also be a
  line that begins with "b)", "iv)" or a symbol such as ◦ or ✅. A `[` doesn't start one, and a
  footnote's label doesn't hide a start.
- A sentence starts under a paragraph's first line if that's all bold, even in plain text. Bold is
  `**`, `__`, `<b>` or `<strong>`, and has to end on that line. A bold label with no punctuation on
  the sentence's own line can't be told from emphasis, so the capital in `**Note** Widgets work.`
  makes a variant, which bends rule 5.
- A sentence starts after a closing brace, which is right for `{Array} Widgets to show.`, but passes
  the stray capital in `Add {count} Widgets.` The brace may end an address, but can't be in code, a
  tag or a link's target. One also starts under a line of only pictures. Those may be in links, but
  each has to be whole on that line.
- A ban on a capital alone, such as `ban: Internet -> internet`, lets it off after a closing brace
  or under a picture, as it does at any sentence's start. The use is counted, but isn't listed.
- A capital is also excused in a title-case heading, in a block that's all capitals, and (unless the
  glossary has the word) inside a name such as "Control Panel", which is compared as a whole.
- A paragraph's first line is a heading if it's in title case and the next begins with a capital,
  unless it ends in a hyphen or a common word. A phrase still runs across the break, but a wrapped
  name can have its capitals judged differently, which bends rule 3.
- No other heading excuses its capitals. In "Using Widgets without Oil" they make variants, since
  "without" isn't a minor word. So does the first word under a plain heading such as "Getting
  started", if there's no blank line between, which bends rule 5.
- An excused capital votes for each spelling that it fits, and is counted under the first of the
  glossary's, or else the strongest. If those tie, it gets a row of its own, such as "Web or web".

**Ignoring capitals**
- Spellings that vote as one share a row, which takes in any such as "Web or web". The row and the
  advice show the one that would beat the others without the option, or the last by bytes if several
  would tie. If they leave no rival, there's nothing to report.
- A tie's advice names its spellings in the order that they'd have without the option.
- A spelling that differs only in capitals from one that the glossary allows keeps the row that it
  has without the option. So do the two of `prefer: REST, rest`.
- A baseline works on the report that the option gives. So `--accept` and `--prune` drop the lines
  of uses that are only wrong in their capitals, unless the glossary objects to those.

**Callouts**
- Only Markdown files have callouts, so standard input has none. They may be inside lists,
  quotations and each other. There are three styles:

      !!! note "A title"        :::tip A title        > [!TIP] The body.
          The body.             The body.
                                :::

- The first may also open with `???` or `???+`, and needs no kind if it has a title with both of its
  double quotes. A tab, such as `=== "Linux"`, is one too, but takes no kind, and `===+` opens
  nothing. The second may also be written `::: tip`.
- A kind is any word that begins with a letter, and all that follows it on a `!!!`, `???` or `:::`
  line is the title. The marks and the kind aren't prose, and a title is read as a heading is.
- The first style's body goes on, through blank lines, until text that isn't indented deeper than
  the opening line. A tab character counts as four spaces. A line that's indented further is prose,
  as in a list, so only a fence makes code there.
- In a `:::` callout, an indented line after a blank one is code, as it is outside.

**Abbreviations**
- The documents are read as one, so spelling it out in an earlier file is enough.
- A long form has to supply the abbreviation's letters, unless it's the glossary's. Before a comma
  and "or", each letter has to be a word's initial, and the X of XML isn't that of "extensible".
  The abbreviation has to come next, with no quote or article, and a long form in a bracket after
  it is taken first.
- If several phrases before a bracket or an "or" could be the long form, it's the one with the most
  initials among the letters, and then the shortest. An "and", or an "of" that comes first, doesn't
  count. A minor word may be left out.
- Long forms that differ only as a term's variants do are one way of spelling it out. A way is shown
  as it was first written, but with the glossary's spellings and its own endings. Of several allowed
  spellings, it takes the first that it fits, or else the first.
- A way is banned if a ban finds a use in any of its long forms, read without the words around it.
  A ban on one spelling of a preferred phrase, as in `ban: signin -> sign-in`, only respells it.
- Among several ways with no `abbreviation` rule, a banned one is listed, and can't win or tie. The
  others vote, and their winner is marked "(glossary)". If they tie, every use is listed, and a
  baseline calls each a `variant`. If none is left, the advice is "Banned by the glossary".
- One that's never spelled out is reported at its first use outside text in capitals, if the
  glossary defines it or it's two to five capitals. Roman numerals are let off, and so are words
  that also appear in lower case, or with a small first letter. But "IOS" isn't counted as a use of
  "iOS".

**Files**
- In a folder, it reads .md, .markdown, .mdx, .txt and .text files, but not hidden files or symbolic
  links. A folder with none is an error.
- A folder's paths sort by their characters, but a run of the digits 0 to 9 compares with another as
  a number. Paths that tie that way, as 01.md and 1.md do, sort by their characters alone.
- A file that's named twice is read once, and the glossary and the baseline are never read as
  documents. It's an error if that leaves nothing to check, or to give a second glossary or
  baseline.

**Baselines**
- A line's kind is `early` for a use before its spelling out, `glossary` for one that the glossary
  advises against or bans, and `variant` for one under a majority or a tie. `1 undefined "API"`
  accepts that an abbreviation is never spelled out, wherever and however often it's used.
- A use with no line is listed. So a renamed file's uses are new, and so is an accepted variant once
  the glossary has a rule for it. If a line accepts too few, each is marked, as in "(2 of 3
  accepted)".
- A line's count covers the whole report. So a long form that's listed both as a term's variant and
  as a way of spelling out takes 2.
- A finding is printed, with all its rows, if it has anything left to list. The exit code is 1 if
  anything is listed, and otherwise 0.
- Standard error gets a line such as `terms: 5 accepted, 1 no longer found`. Those are the uses that
  were left out, and the total of the lines' shortfalls, which doesn't fail the check.
- `--accept` creates or replaces the baseline with all that would be listed without one. `--prune`
  lowers each count to the number that would be listed now, and drops the lines that reach 0. Both
  sort the lines by file, kind and text, and then check against them. Both need a baseline, and they
  can't be used together.
- Runs that write one baseline take turns, and each starts from what the last one wrote.
- It exits with 2 and prints no report if the baseline can't be read or written, or has a malformed
  line, a count below 1 or two lines for one kind, text and file. Only `--accept` allows it to be
  missing. That refuses a symbolic link to a missing file, and a baseline that's also the glossary,
  even if it's empty.
- One space separates the parts of a line, and all the rest of the line is the file's name, with any
  spaces or quotes. A count is digits alone, and one that's 2^63 or more is malformed. So is an
  `undefined` line with a file or a count above 1, and any line with a CR that isn't part of its
  CRLF. Blank lines are allowed, and a line of only spaces is one.
- A file goes by the name that the report lists, and standard input's is `stdin`. Every leading `./`
  is dropped, with any more slashes after it, and from a line that was written by hand too. Names
  are otherwise compared as they're written, so `manual/../a.md` isn't `a.md`. The report shows a
  control character as U+FFFD, so files whose names differ only in those share their lines.

**What isn't prose**
- Text in angle brackets is skipped if it could be a tag or a placeholder, as `<your name>` could.
  It's prose if it has punctuation among its names, or is more like `a<b and c>d`.
- A comment, or a `<code>`, `<pre>`, `<script>` or `<style>` element, is skipped through any number
  of blocks, and the text after it goes on with the block where it opened. In a .mdx file, so is a
  `{/* comment */}` with no space between its braces and its `/*` or `*/`.
- Such an opener hides nothing if there's no closer before the next such opener. Nor does one that
  follows prose on its line, if its closer is in a fence that opens after it and is then closed, by
  marks that don't follow a blank line. That can't be told from a comment that has a lone fence's
  marks in it, which bends rule 10.
- A footnote's label, such as `[^note]`, is skipped. A line that begins with `[label]:` is skipped
  only if it has just one address, and perhaps a title.
- Front matter is skipped, from a first line of `---`, or in Markdown `+++`, to the next such line.
  After `---` it has to begin with a setting, and is prose if it begins with a comment.
- Emphasis or an entity inside a word splits it, so a ban on "whitelist" passes `**white**list`.
- Backticks mark code in plain text too, since standard input may be Markdown. So where a paragraph
  opens two quotations with backticks, the text between them is skipped.
- A mark after a backslash is an ordinary character, so `sign\-in` is "sign-in".
- An address has `://` or `@`, or begins as `www.`, `/a`, `./a`, `~/a`, `C:\` or `--a` does. Or it's
  `a/b.c`, a page at a .com, .org, .net or .io host, or a name that ends in .md, .txt, .html, .pdf,
  .png, .json, .xml, .yaml or .yml. Others, such as "sign-in.py" and "docs/sign-in", are prose.
- Indented lines are code only in .md and .markdown files, and `~~~` fences only in those and .mdx
  files. Standard input is plain text.
- A fence that's left open ends with the quotation, list item or indented callout that it's in. A
  list item only ends there at a list marker, or after a blank line, in case its code isn't
  indented. If a callout's code isn't indented, it's read as prose, but its closing marks open no
  new fence.
- In a .mdx file, an indented fence closes at marks with any indent. If it's left open, it ends at a
  closing tag, so long as that's its first line that's less indented.
- In a .mdx file, a block that begins with `import ` or `export ` is skipped, up to a blank line.
  That word has to begin its line, and not go on from the line before, as it would from a paragraph,
  a tag or a callout's title.

## Known limits
These fall short of the rules above, or of what a reader would expect.

**Misses**
- A lone backtick in a table's cell hides the rows up to the next backtick.
- A footnote's second paragraph is indented, so it's skipped as code in a .md file.
- Front matter that ends in `...` hides the text up to the next `---`. In a .txt file, two lines of
  `---` at the top hide what's between them, if its first line is like "Chapter 1: Setup".
- `ban: SHALL, shall` passes "shall", though `ban: shall, SHALL` finds it. Other common words that
  the glossary has in capitals first do the same: `ban: am -> AM` passes "9 am", and `ban: US`
  passes "US's".
- `ban: Python 2` passes the phrase if a line breaks before "2." or "2)", which looks like a list.
- `prefer: Node.js` passes "NodeJS". A ban passes its word inside Chinese text with no spaces, and
  in UTF-16 with no byte order mark, which isn't refused.
- A glossary word turns off the check of each compound that has it. So `prefer: API` hides "API-key"
  beside "API key".
- "for loop" doesn't compete with "for-loop", nor "to do list" with "to-do list", since their spaced
  words are taken for a chance pair.
- With `-i`, a phrase whose uses differ only in capitals isn't reported, but still takes its words.
  So "Sign-In-Page" and "sign-in-page" hide their "sign-in" from "signin".
- "OSes" and "HTTP/1.1" aren't uses of OS and HTTP, so they're never listed as early.
- Empty standard input counts as a document. So a check whose path was forgotten can pass, and
  `--prune` then empties the baseline.

**False alarms**
- Some markup is read as prose, and votes: a tag with `>` or `<` in an attribute, `{#signin}` after
  a heading, `{{< signin >}}`, and indented code in a list item. So does a report that's saved in
  the manual's folder.
- A capital that starts a sentence makes a variant after an `o` bullet, or under a heading that's
  underlined with `^^^` or `───`. So do the capitals of "Proof of Concept", and the "Studio" of a
  sentence that starts "Visual Studio".
- A short plural in capitals can split a vote. With "TODOS" in a heading, "to-dos" is counted apart
  from "to-do", which may then lose to "todo".
- "IDs" competes with "IDS", even if the glossary has both ID and IDS.
- An abbreviation is "never spelled out" in spite of any of these:
  - "operating systems (OSes)", "cross-site scripting (XSS)" or "**S**ingle **S**ign-**O**n (SSO)"
  - more in its bracket, as in "(SSO; see below)" and "(AWS KMS)", or code marks around it there
  - a ™ or a footnote's label before its bracket
  - a pair's long forms after it, as in "CI/CD (continuous integration/continuous delivery)"
  - a sentence that starts "K8s (Kubernetes)", under `abbreviation: k8s = Kubernetes`
- "point of sale (POS)" competes with "points of sale (POS)", and "command-line interface (CLI)"
  with "Install the client (CLI)".
- A winning long form is advised as it was first written, even as "single signon" where most wrote
  "single sign-on", unless the glossary prefers a spelling.
