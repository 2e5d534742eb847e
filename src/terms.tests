import ./abbreviations
import ./helpers/manuals
import ./helpers/reports { report_on }
import ./helpers/summaries { groups }
import ./glossary

test "spacing, hyphens and capitals make variants" {
  expect groups("we sign in, sign-in, signin, sign-in and signIn")
    == ["sign-in 2, sign in 1, signIn 1, signin 1"]
  expect groups("an Éclair, an éclair, an éclair") == ["éclair 2, Éclair 1"]
}

test "consistent prose has no groups" {
  expect groups(each("", "...", "Sign-in works. Use sign-in, then sign out.")) == []
}

test "a phrase goes on across a line break, but not across punctuation or a paragraph" {
  expect groups("a signin, sign\nin, sign-\nin, sign in") == ["sign in 2, sign-in 1, signin 1"]
  expect groups("a signin, sign, in, sign\n\nin, sign/in") == []
}

test "the longest phrase takes its words from the shorter ones" {
  expect groups("a single-sign-on, single sign on, single sign on, sign-on, signon, signon")
    == ["single sign on 2, single-sign-on 1", "signon 2, sign-on 1"]
}

test "a compound that has no rival hides nothing" {
  expect groups("on GitHub, on GitHub, a Github-hosted runner") == ["GitHub 2, Github 1"]
}

test "part of a compound doesn't make a term" {
  expect groups("a state-of-the-art view of the end of the road") == []
}

test "numbers aren't run together" {
  expect groups("steps 1-2, 1 2 and 12, v1 2 and v12") == []
  expect groups("in UTF-8, UTF-8 or UTF8") == ["UTF-8 2, UTF8 1"]
}

test "a use with an ending counts under its spelling" {
  expect groups("the sign-ins, sign-in's, signin, sign ins") == ["sign-in 2, sign in 1, signin 1"]
  expect groups("we e-mailed, emailing, email") == ["email 2, e-mail 1"]
  expect groups("the sub-queries, a subquery, a subquery") == ["subquery 2, sub-query 1"]
}

test "a term is found even if it's only hyphenated or closed up with an ending" {
  expect groups("we sign in, sign in, for sign-ins") == ["sign in 2, sign-in 1"]
}

test "an ending alone is no variant" {
  expect groups("a sign-in, sign-ins, a file, files, filed, an API, APIs") == []
}

test "the glossary outranks even a unanimous majority" {
  expect groups("a signin, signin, sign-in", "prefer: sign-in") == ["sign-in 1, signin 2"]
  expect groups("a signin, signins", "prefer: sign-in") == ["signin 2"]
  expect groups("Sign-in is a sign-in", "prefer: sign-in") == []
}

test "a banned phrase is found however it's written, and counted with its replacement" {
  expect groups("Whitelisted, white\nlist, an allowlist", "ban: whitelist -> allowlist")
    == ["allowlist 1, white list 1, whitelist 1"]
  expect groups("many BUGS, bugs, debug", "ban: bug") == ["BUG 1, bug 1"]
}

test "a longer glossary phrase protects a banned word inside it, even across a line break" {
  expect groups("a master\nkey, a master", "ban: master\nprefer: master key") == ["master 1"]
}

test "the majority's longer phrase can't hide a banned word" {
  expect groups("a master-node, master node, master node", "ban: master") == ["master 3"]
}

test "a word keeps its ending if the glossary objects to what would be left" {
  page = "a warning, warnings, warnings, Warnings"
  expect groups(page, "ban: warn") == ["warn 1", "warnings 2, Warnings 1"]
}

test "the glossary can allow two spellings, or a word that looks like a plural" {
  expect groups("a setup, set up, set-up", "prefer: setup, set up")
    == ["set up 1, setup 1, set-up 1"]
  expect groups("a window, on Windows, on windows", "prefer: Windows") == ["Windows 1, windows 1"]
  expect groups("use HTTP or HTTPS", "ban: HTTP -> HTTPS") == ["HTTPS 1, HTTP 1"]
}

test "README.md's lines keep Windows from window, and news from new" {
  page = "use Windows, Windows, a window, two windows, the News page, new news"
  expect groups(page) == ["Window 2, window 2", "new 2, New 1"]
  rules = "prefer: Windows, windows\nprefer: news, News"
  expect groups(page, rules) == []
  expect groups(page, "{rules}\nban: new") == ["new 1"]
}

test "a title's capitals make no variants, but its hyphens do" {
  expect groups("# Using the Sign-In Page\n\nSIGN-IN PAGE\n\nOpen the sign-in page.") == []
  expect groups("# Sign In\n\nA sign-in is a sign-in.") == ["sign-in 2, sign in 1"]
}

test "the capital that starts a lettered or bulleted line makes no variant" {
  expect groups("Do this:\na) Oil it\nb) Widgets go last\n\nWe like widgets.") == []
  expect groups("✅ Oil works\n✅ Widgets work\n\nWe like widgets.") == []
}

test "a heading that isn't in title case is read as a sentence" {
  expect groups("# Adding a Webhook\n\n# Test your Webhook\n\nA webhook is a webhook.")
    == ["webhook 3, Webhook 1"]
}

test "a single letter has no variants, in any alphabet" {
  expect groups("take X and x, Δ and δ, É and é") == []
  expect groups("take X's and x's, X'S, Xs, X and x") == []
}

const vocabulary = [
  "sign-in",
  "sign-ins",
  "how-to",
  "set up",
  "éclair",
  "macOS",
  "iPhone",
  "iOS",
  "pH",
  "gRPC's",
  "messenger ribonucleic acid (mRNA)",
  "mRNAs",
  "GitHub-hosted",
  "Control Panel",
  "panel",
  "My Account",
  "account's",
  "it",
]

type Entry = Int where 0 <= it < vocabulary.size

table Break | text: Str  | starts_sentence: Bool {
  comma     | ", "       | false
  stop      | ". "       | true
  question  | "?\n"      | true
  dash      | " - "      | true
  bracket   | " ("       | true
  paragraph | "\n\n"     | true
  heading   | "\n## "    | true
  list_item | "\n* "     | true
  numbered  | "\n\n2.1 " | true
  lettered  | "\n\nb) "  | true
  cell      | " | "      | true
}

test "authors who agree get no findings, whichever words start their sentences" (
  uses: List<(Break, Entry, Bool)>,
) {
  var text = "We write {vocabulary.join(", ")}"
  for (gap, entry, is_wrapped) in uses {
    phrase =
      vocabulary[entry].replace("-", if is_wrapped and gap != :heading { "-\n" } else { "-" })
    text.add("{gap.text}{if gap.starts_sentence { manuals.capitalized(phrase) } else { phrase }}")
  }

  rules = each("", "prefer: sign-in, éclair, macOS, iPhone, iOS, Control Panel")
  expect groups(text, rules) == []
  words = prose.read_words(text)
  style = glossary.parse(rules)
  expect abbreviations.find_problems(words, style, Lexicon.of(words, style)).is_empty()
}

test "a word that keeps its ending is advised beside the ban that it escapes" {
  page = "Read the warning.\nSort the warnings, count the warnings and clear the Warnings.\n"
  expect report_on(page, "ban: warn\n") == """
    Banned by the glossary
         1  warn
              a.md:1:10: warning

    Use "warnings" (majority)
         2  warnings
         1  Warnings
              a.md:2:53: Warnings

    """
}
