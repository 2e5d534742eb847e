// Runs markup together with things that only look like it, and checks that just the prose is read.
import ./prose

// A reader sees each "prose", and no "hidden". The other words don't matter.
table Piece      | text: Str {
  word           | "prose"
  less           | "x<y prose"
  less_and_comma | "x <y, prose"
  spaced_less    | "x < y prose"
  greater        | "y>x"
  arrow          | "x -> y"
  assignment     | "x=y"
  element        | "<b>prose</b>"
  attributes     | "<a href=\"hidden, hidden\" hidden>prose</a>"
  attached_tag   | "x<img alt='hidden hidden' hidden>"
  line_break     | "x<br />"
  bare_tag       | "<details hidden>"
  wrapped_tag    | "<img\n  alt=hidden\n  hidden>"
  component      | "<Tabs.Item \{...hidden} a=\{[hidden, 1]} />"
  placeholder    | "<hidden_name>"
  autolink       | "<https://a.example/?hidden,1=2>"
  code           | "`hidden`"
  definition     | "\n\n[hidden]: hidden\n\n"
  with_title     | "\n\n[hidden]: <hidden hidden> 'hidden hidden'\n\n"
  as_comment     | "\n\n[//]: # (hidden hidden)\n\n"
  labeled_line   | "\n\n[prose]: prose prose"
  labeled_quote  | "\n\n[1]: prose \"prose\" prose"
  escaped_tick   | "\\` prose"
  escaped_tag    | "\\<b prose>"
  escaped_link   | "[x\\](prose)"
  escaped_opener | "\\<!-- prose -->"
  own_backslash  | "\\\\`hidden\\`"
  link           | "[prose](hidden)"
}

table Gap   | text: Str {
  space     | " "
  comma     | ", "
  stop      | ". "
  wrapped   | "\n"
  paragraph | "\n\n"
  list_item | "\n- "
}

test "all the prose among inline markup is read, and nothing that's hidden" (
  pieces: List<(Piece, Gap)>,
) {
  page = pieces.map(((piece, gap)) => "{piece.text}{gap.text}").join("")
  words = prose.read_words(page, format: each(:markdown, :plain))
  expect words.count(word => word.text == "prose") == page.count("prose")
  expect not words.any(word => word.text.contains("hidden"))
}

const addresses = [
  "https://a.example/hidden",
  "www.hidden.example",
  "example.com/hidden",
  "hidden@a.example",
  "/etc/hidden",
  "./hidden",
  "~/hidden",
  "C:\\hidden\\x",
  "hidden/a.js",
  "C#/hidden.cs",
  "hidden.md",
  "a.md#hidden",
  "--hidden",
]

const surroundings = [
  (" ", " "),
  ("\u{a0}", "\u{a0}"),
  ("&nbsp;", "&nbsp;"),
  ("—", "—"),
  ("&mdash;", "&mdash;"),
  (" (", ") "),
  (" \"", ".\" "),
  (" '", "', "),
  (" “", "” "),
  (" ‘", "’ "),
  (" «", "» "),
  (" *", "* "),
  (" _", "_ "),
]

test "an address is skipped, and the words on each side of it aren't" {
  (before, after) = each(surroundings)
  words = prose.read_words("prose{before}{each(addresses)}{after}prose")
  expect words.map(word => word.text).join(" ") == "prose prose"
}

type TargetPart = name | title | bracketed(List<TargetPart>)

fn target_text(parts: [TargetPart]) -> Text {
  parts
    .map(part => match part {
      :name => "hidden/x_"
      :title => " \"hidden, x\""
      :bracketed(inner) => "({target_text(inner)})"
    })
    .join("")
}

test "a link reads just as its text does, whatever its target" (target: List<TargetPart>) {
  words = prose.read_words("(a [b]({target_text(target)}) c) d")
  expect prose.phrase_text(words) == "a b c d"
  expect words.map(word => word.joint == :space) == [false, true, true, false]
}
