# Notes

## Rules that must always hold
1. The glossary outranks the majority, however many authors disagree with it. No advice about a term
   or a long form goes against it.
2. A tie names no winner, and a winner has more uses than any other spelling.
3. The longest matching phrase wins, and a line break inside it changes nothing.
4. Each occurrence is counted once.
5. A capital that merely starts a sentence never makes a variant.
6. Every minority use is listed, at the place where it's written, unless a baseline accepts it.
7. An abbreviation is reported if it's used before it's spelled out, or is spelled out in two ways,
   unless a baseline accepts those uses.
8. A glossary rule finds its phrase with any spacing, common words or not.
9. A sentence in a tab, a callout or an MDX component gets the same findings as it would in a
   paragraph of its own, at the place where it's written. Fenced code there is still skipped.
10. Nothing inside code or a comment changes how the text after its end is read.
11. A baseline never changes a count or a piece of advice, or hides more uses of a kind and text in
    a file than it accepts. Pruning never makes it accept more.
12. Straight after `--accept`, the same check passes, whatever the files are called.
13. A baseline is written whole or not at all, and no other file changes.
14. With `--ignore-case`, and only with it, spellings that differ only in capitals are one spelling
    for rules 2 and 6. Rivals that differ in spacing or hyphens still compete. The option never
    changes which words make up a use, a finding about an abbreviation, or which uses are listed
    under the glossary's advice.

## Other rules that a user would notice
**Groups**
- Only groups with something to list are printed, in order of first use. Abbreviations come last.
- Advice keeps a final dot if the glossary has one anywhere that it prefers that spelling. Matching
  and the rows ignore it.
- A majority needs more uses than any rival, and not more than half.
- An ending alone is no mistake: "sign-ins" counts as the spelling "sign-in".
- A glossary phrase beats a longer one that isn't in the glossary, so "whitelist-based" can't hide a
  banned "whitelist". To protect the longer phrase, put it in the glossary too.
- In a tie, every use is listed, except one that would be right whichever spelling won.
- Length is measured in letters. Of two equally long phrases that overlap, the earlier wins.
- Words with spaces between them are a term only if the glossary has them, or someone wrote them as
  one word, a whole hyphenated compound or a capitalized name.
- Outside the glossary, a phrase that's always written one way doesn't take words from shorter ones.
- Punctuation, code, a new block or a new file ends a phrase. A hyphen at a line's end is a hyphen,
  and a backslash there is just a line break. `<br>` starts a new block.
- Without a glossary rule, common words and single letters have no variants ("IT" and "it"), and
  nor do chance pairs ("a long" and "along"). A rule on "US" doesn't cover "us". The word lists are
  in src/english.stet.
- A common word only keeps a phrase from competing with one word if no hyphen joins it to the rest,
  so "how-to guide" competes with "howtoguide". The hyphens that bring a spaced phrase back have to
  be a whole compound's or a name's, between the same words: "no-table" does nothing for "not able".
- A name that has a common word is still compared with its other spaced uses, as "My Account" is
  with "my account".

**Endings**
- Only a phrase's last word loses an ending, and only if the term also appears without one, in the
  documents or the glossary. So "e-mails" doesn't compete with "emailed" unless the bare word
  appears too.
- There's no dictionary, so "caring" is taken for "car" if nobody wrote "care".
- A word loses only one ending, so "sub-settings" isn't counted with "subset".
- A term keeps its endings if the glossary would only object to it without one. So under `ban: warn`
  the advice is "warnings", and not "warning".
- A rule on a phrase with an ending doesn't cover the bare phrase. A ban on "whitelists" misses
  "whitelist", and "web service (WS)" differs from the glossary's "web services".
- The S of a short acronym, such as HTTPS, isn't an ending. A word like that is an acronym unless it
  ends a phrase that's all capitals, as in "WHITE LISTS".
- A ban whose only small letters come before its last word leaves that S on there too, unless
  it's a possessive's. So `ban: plain HTTP` passes "PLAIN HTTPS", but `ban: plan B` finds
  "PLAN B'S".
- `ban: PLAIN HTTP` lists a shouted "PLAIN HTTPS", which can't be told from "WHITE LISTS" under
  `ban: WHITE LIST`.
- If a term has five letters or fewer, and the documents and the glossary only write its bare form
  in capitals, a word loses -ed or -ing to become it only if it has those capitals too, or if some
  spelling of the term is banned. So "added" isn't a use of "AD". A digit counts as a letter.
- A word only loses -ed or -ing if a vowel is left, or if the ending is small and follows capitals,
  as in "SSHed".
- A common word only loses an ending to become another: "does" is a use of "do", but "has" isn't
  one of "HA". A single letter only loses 's, or an s if it's a capital, as in "plan Bs". It
  only loses a capital S to a ban that has it as a small letter.

**Capitals**
- A colon, a dash, an opening quote or bracket, a list item and a table cell each start a sentence.
  So does a dash or an opening quote that's written by name, as `&mdash;` is. An item may also be a
  line that begins with "b)", "iv)" or a symbol such as ◦ or ✅.
- The only bracket that starts a sentence is `(`, since `[` is read as a link's mark.
- A footnote's label, such as `[^note]`, isn't prose. It ends a phrase, and doesn't hide the start
  of the next sentence.
- Bold is `**`, `__`, `<b>` or `<strong>`. A first line isn't all bold if its bold goes on into the
  next line.
- A closing brace starts a sentence even at the end of an address, but not in code, a tag or a
  link's target. A line of only pictures may have them in links, but each has to be whole on it.
- A ban on a capital alone, such as `ban: Internet -> internet`, lets it off after a closing brace
  or under a picture, as it does at any sentence's start. The use is counted, but isn't listed.
- A capital is also excused in a title-case heading, in a block that's all capitals, and (unless the
  glossary has the word) inside a name such as "Control Panel", which is compared as a whole.
- A paragraph's first line is a heading if it's in title case and the next begins with a capital,
  unless it ends in a hyphen or a common word. A phrase still runs across the break, but a wrapped
  name can have its capitals judged differently, which bends rule 3.
- No other heading excuses its capitals. In "Using Widgets without Oil" they make variants, since
  "without" isn't a minor word. So does the first word under a plain heading such as "Getting
  started", if there's no blank line between, which bends rule 5.
- An excused capital votes for each spelling that it fits, and is counted under the strongest. If
  those tie, it gets a row of its own, such as "Web or web".

**Ignoring capitals**
- A shared row takes in any such as "Web or web". Advice names it by the spelling that it shows.
- A tie's advice names its spellings in the order that they'd have without the option.
- A spelling that differs only in capitals from one that the glossary allows keeps the row that it
  has without the option. So do the two of `prefer: REST, rest`.

**Callouts**
- Only Markdown files have callouts, so standard input has none. A bold first line counts in plain
  text too, since emphasis is read in both.
- A kind is any word that begins with a letter, and all that follows it on a `!!!`, `???` or `:::`
  line is the title. Callouts may be inside lists, quotations and each other.
- With no kind, the title needs both of its quotes. `===` takes no kind, and `===+` opens nothing.
- Any indent deeper than the opening line's is under it, and a tab character counts as four spaces.
- A line that's indented further in an indented callout is prose, as in a list. Only a fence makes
  code there.
- In a `:::` callout, an indented line after a blank one is code, as it is outside.

**Abbreviations**
- The documents are read as one, so spelling it out in an earlier file is enough.
- A long form has to supply the abbreviation's letters, unless it's the glossary's. Long forms that
  differ only as a term's variants do are one way of spelling it out.
- A way of spelling out is shown as it was first written, but with the glossary's spellings and its
  own endings. Of several allowed spellings, it takes the first that it fits, or else the first.
- A way is banned if a ban finds a use in any of its long forms, read without the words around it.
  A ban on one spelling of a preferred phrase, as in `ban: signin -> sign-in`, only respells it.
- If the ways that aren't banned tie, every use is listed, and a baseline calls each a `variant`.
- If several phrases before a bracket or an "or" could be the long form, it's the one with the most
  initials among the letters, and then the shortest. An "and", or an "of" that comes first, doesn't
  count. A minor word may be left out.
- After a comma and "or", the abbreviation has to come next, with no quote or article. There the X
  of XML isn't the initial of "extensible". A long form in a bracket after it is taken first.
- One that's never spelled out is reported at its first use outside text in capitals, if the
  glossary defines it or it's two to five capitals. Roman numerals are let off, and so are words
  that also appear in lower case, or with a small first letter. But "IOS" isn't counted as a use of
  "iOS".

**Files**
- In a folder, it reads .md, .markdown, .mdx, .txt and .text files, but not hidden files or symbolic
  links. A folder with none is an error.
- A folder's paths sort by their characters, but a run of the digits 0 to 9 compares with another as
  a number. Paths that tie that way, as 01.md and 1.md do, sort by their characters alone.
- A file that's named twice is read once, and the glossary and the baseline are never read as
  documents. It's an error if that leaves nothing to check.

**Baselines**
- A line's count covers the whole report. So a long form that's listed both as a term's variant and
  as a way of spelling out takes 2.
- An abbreviation that's never spelled out is one listed use, however often it's used.
- One space separates the parts of a line, and all the rest of the line is the file's name, with any
  spaces or quotes. A count is digits alone, and one that's 2^63 or more is malformed. So is an
  `undefined` line with a file or a count above 1, and any line with a CR that isn't part of its
  CRLF. A line of only spaces is blank.
- Every leading `./` is dropped, with any more slashes after it, and from a line that was written by
  hand too. Names are otherwise compared as they're written, so `manual/../a.md` isn't `a.md`.
- Standard input's name is `stdin`. The report shows a control character in a name as U+FFFD, so
  files whose names differ only in those share their lines.
- `--accept` refuses a baseline that's also the glossary, even if it's empty. It also refuses a
  symbolic link to a missing file.
- Runs that write one baseline take turns, and each starts from what the last one wrote.

**What isn't prose**
- Text in angle brackets is skipped if it could be a tag or a placeholder, as `<your name>` could.
  It's prose if it has punctuation among its names, or is more like `a<b and c>d`.
- A comment, or a `<code>`, `<pre>`, `<script>` or `<style>` element, is skipped through any number
  of blocks, and the text after it goes on with the block where it opened. Its opener hides nothing
  if there's no closer before the next such opener.
- Nor does an opener that follows prose on its line, if its closer is in a fence that opens after it
  and is then closed, by marks that don't follow a blank line. That can't be told from a comment
  that has a lone fence's marks in it, which bends rule 10.
- A line that begins with `[label]:` is skipped only if it has just one address, and perhaps a
  title.
- Front matter after `---` has to begin with a setting, and is prose if it begins with a comment.
- Emphasis or an entity inside a word, as in `don&rsquo;t`, splits it.
- Backticks mark code in plain text too, since standard input may be Markdown. So where a paragraph
  opens two quotations with backticks, the text between them is skipped.
- A mark after a backslash is an ordinary character, so `sign\-in` is "sign-in".
- An address has `://` or `@`, or begins as `www.`, `/a`, `./a`, `~/a`, `C:\` or `--a` does. Or it's
  `a/b.c`, a page at a .com, .org, .net or .io host, or a name that ends in .md, .txt, .html, .pdf,
  .png, .json, .xml, .yaml or .yml. Others, such as "sign-in.py" and "docs/sign-in", are prose.
- A fence that's left open ends with the quotation, list item or indented callout that it's in. A
  list item only ends there at a list marker, or after a blank line, in case its code isn't
  indented. If a callout's code isn't indented, it's read as prose, but its closing marks open no
  new fence.
- An MDX import or export has to begin its line, and not go on from the line before, as it would
  from a paragraph, a tag or a callout's title. Otherwise it's prose.
- An MDX comment has no space between its braces and its `/*` or `*/`.
- In a .mdx file, an indented fence closes at marks with any indent. If it's left open, it ends at a
  closing tag, so long as that's its first line that's less indented.
- Indented lines are code only in .md and .markdown files, and `~~~` fences only in those and .mdx
  files. Standard input is plain text.

## Known limits
These fall short of the rules above, or of what a reader would expect.

**Misses**
- A lone backtick in a table's cell hides the rows up to the next backtick.
- A footnote's second paragraph is indented, so it's skipped as code in a .md file.
- Front matter that ends in `...` hides the text up to the next `---`. In a .txt file, two lines of
  `---` at the top hide what's between them, if its first line is like "Chapter 1: Setup".
- `ban: SHALL, shall` passes "shall", though `ban: shall, SHALL` finds it. Other common words that
  the glossary has in capitals first do the same: `ban: am -> AM` passes "9 am", and `ban: US`
  passes "US's".
- `ban: Python 2` passes the phrase if a line breaks before "2." or "2)", which looks like a list.
- `prefer: Node.js` passes "NodeJS". A ban passes its word inside Chinese text with no spaces, and
  in UTF-16 with no byte order mark, which isn't refused.
- A glossary word turns off the check of each compound that has it. So `prefer: API` hides "API-key"
  beside "API key".
- "for loop" doesn't compete with "for-loop", nor "to do list" with "to-do list", since their spaced
  words are taken for a chance pair.
- With `-i`, a phrase whose uses differ only in capitals isn't reported, but still takes its words.
  So "Sign-In-Page" and "sign-in-page" hide their "sign-in" from "signin".
- "OSes" and "HTTP/1.1" aren't uses of OS and HTTP, so they're never listed as early.
- Empty standard input counts as a document. So a check whose path was forgotten can pass, and
  `--prune` then empties the baseline.

**False alarms**
- Some markup is read as prose, and votes: a tag with `>` or `<` in an attribute, `{#signin}` after
  a heading, `{{< signin >}}`, and indented code in a list item. So does a report that's saved in
  the manual's folder.
- A capital that starts a sentence makes a variant after an `o` bullet, or under a heading that's
  underlined with `^^^` or `───`. So do the capitals of "Proof of Concept", and the "Studio" of a
  sentence that starts "Visual Studio".
- A short plural in capitals can split a vote. With "TODOS" in a heading, "to-dos" is counted apart
  from "to-do", which may then lose to "todo".
- "IDs" competes with "IDS", even if the glossary has both ID and IDS.
- An abbreviation is "never spelled out" in spite of any of these:
  - "operating systems (OSes)", "cross-site scripting (XSS)" or "**S**ingle **S**ign-**O**n (SSO)"
  - more in its bracket, as in "(SSO; see below)" and "(AWS KMS)", or code marks around it there
  - a ™ or a footnote's label before its bracket
  - a pair's long forms after it, as in "CI/CD (continuous integration/continuous delivery)"
  - a sentence that starts "K8s (Kubernetes)", under `abbreviation: k8s = Kubernetes`
- "point of sale (POS)" competes with "points of sale (POS)", and "command-line interface (CLI)"
  with "Install the client (CLI)".
- A winning long form is advised as it was first written, even as "single signon" where most wrote
  "single sign-on", unless the glossary prefers a spelling.
