# Notes

## Open questions about the spec
- **Is a simple ending a mistake by itself?** Taken as no. "sign-ins" joins the group of "sign-in",
  and counts as that spelling. Otherwise every "file" beside a "files" would be reported.
- **What if a glossary phrase overlaps a longer phrase that only the authors' usage suggests?** The
  glossary "always outranks", so its phrase wins. Otherwise "whitelist-based" could hide a banned
  "whitelist". To protect the longer phrase, put it in the glossary too.
- **Is an abbreviation that's never spelled out "used before it is spelled out"?** Taken as yes, or
  deleting the explanation would silence the finding.
- **Does a majority need more than half of the uses?** Taken as no: it needs more than any rival.

## Rules that must always hold
1. The glossary outranks the majority, however many authors disagree with it.
2. A tie names no winner, and a winner has more uses than any other spelling.
3. The longest matching phrase wins, and a line break inside it changes nothing.
4. Each occurrence is counted once.
5. A capital that merely starts a sentence never makes a variant.
6. Every minority use is listed, at the place where it's written.
7. An abbreviation is reported if it's used before it's spelled out, or is spelled out in two ways.
