import server/scenarios { run_command }
import ./helpers/commands { found, with_files }
import ./helpers/reports { report_on }

fn texts(text: Str) -> List<Text> { read_words(text).map(word => word.text) }

fn second_joint(text: Str) -> Joint { read_words(text)[1].joint }

fn sentence_starts(text: Str) -> List<Text> {
  read_words(text).filter(word => word.starts_sentence).map(word => word.text)
}

test "punctuation inside a word is part of it" {
  expect texts("Don’t use Node.js, .NET, C++ or C# for R&D.")
    == ["Don't", "use", "Node.js", ".NET", "C++", "or", "C#", "for", "R&D"]
  expect texts("'snake_case' a+b end...next") == ["snake_case", "a", "b", "end", "next"]
}

test "differences that can't be seen are removed" {
  expect texts("cafe\u{301} docu\u{ad}ment") == ["café", "document"]
}

test "a line break joins words as a space does, and keeps a hyphen" {
  expect second_joint(each("sign in", "sign\nin", "sign \r\n  in", "sign\u{a0}in")) == :space
  expect second_joint(each("sign-in", "sign-\nin", "sign- \r\n  in", "sign\u{2011}in")) == :hyphen
  expect second_joint("and/or") == :slash
}

test "a hard break is a line break, however it's written" {
  hard_break = each("  \n", "\\\n", "\\\r\n")
  expect second_joint("sign{hard_break}in") == :space
  expect second_joint("sign-{hard_break}in") == :hyphen
}

test "punctuation or a blank line ends a phrase" {
  expect second_joint(each("sign. In", "sign\n \nin", "sign - in", "sign--in", "pre- and")) == :stop
}

test "sentences start after their punctuation and labels, and not after a line break" {
  expect sentence_starts("One two. Three\nFour? Five: Six, \"Seven\" Eight; Nine\n\nTen")
    == ["One", "Three", "Five", "Six", "Seven", "Ten"]
  expect sentence_starts("2.1 One Two\n\nb) Three Four") == ["2.1", "One", "b", "Three"]
}

test "each stop, dash, opening quote and round bracket starts a sentence" {
  for mark in ".!?:…—–•¿¡。！？：".chars {
    expect sentence_starts("one{mark} Two") == ["one", "Two"]
  }

  for mark in "\"'“‘«‹„‚(".chars { expect sentence_starts("one {mark}Two") == ["one", "Two"] }
  expect sentence_starts("one «{each(" ", "\u{a0}")}Two") == ["one", "Two"]
  expect sentence_starts("one{each(" - ", "--", "\n-")}Two") == ["one", "Two"]
  expect sentence_starts("step one{each(", ", "; ", "” ", ") ", "-", "/")}Two") == ["step"]
}

test "a title has no full stop, and may leave minor words and a compound's tail in lower case" {
  expect read_words(each("Open the Panel", "A Web-based Panel"))[1].casing == :title
  expect read_words(each("Open the Panel.", "Open your Panel", "the Panel"))[1].casing == :sentence
}

test "a sentence starts after a hard break, or a heading that has no blank line under it" {
  expect sentence_starts("One two  \nThree four\\\nFive") == ["One", "Three", "Five"]
  expect sentence_starts("Getting Started\nOne two") == ["Getting", "One"]
  expect sentence_starts("Open the\nPanel") == ["Open"]
  expect second_joint("Sign\nIn now") == :space
}

test "a line that ends in a hyphen isn't a heading" {
  expect sentence_starts("Open the Web-\nHook Editor now") == ["Open"]
}

test "columns count characters, and not a byte-order mark" {
  places = read_words("\u{feff}é b\r\n\r\n  c", document: 4).map(word => word.place)
  expect places.map(place => (place.document, place.line, place.column))
    == [(4, 1, 1), (4, 1, 3), (4, 3, 3)]
}

const item_marks = [
  "-", "*", "+", "1.", "12)", "b.", "b)", "B)", "(b)", "iv)", "(iv)",
  "•", "◦", "▪", "‣", "·", "–", "→", "✅", "⚠️",
]

type ItemMark = Int where 0 <= it < item_marks.size

test "each item of a list starts one sentence, whatever marks it" (
  items: List<(ItemMark, Bool, Bool)>,
) {
  var text = "Do these"
  for (mark, is_indented, is_wrapped) in items {
    text.add("\n{if is_indented { "  " } else { "" }}{item_marks[mark]} First")
    text.add("{if is_wrapped { "\n" } else { " " }}(or second) Third thing")
  }

  starts = read_words(text, format: each(:markdown, :plain))
    .filter(word => word.starts_sentence and word.text is "First" | "Third" | "thing")
    .map(word => word.text)
  expect starts == List<Text>.filled(items.size, "First")
}

table Item  | text: Str                                | is_picture: Bool {
  picture   | "![the screen](a.png)"                   | true
  titled    | "![the screen](a.png \"a (b)\")"         | true
  by_label  | "![the screen][a]"                       | true
  brackets  | "![the [main] `x]` screen](a.png)"       | true
  badge     | "[![a build](a.svg)](https://a.example)" | true
  word      | "see"                                    | false
  link      | "[the screen](a.png)"                    | false
  code      | "`![a](a.png)`"                          | false
  commented | "<!-- ![a -->see"                        | false
}

type Items = List<Item> where 1 <= it.size <= 3

test "a capital is excused under a line just when that has only pictures" (
  items: Items,
  is_first_line: Bool,
) {
  margin = each("", "> ")
  line_break = "{each("\n", " \r\n")}{margin}"
  above = if is_first_line and items[0] != :code { "" } else { "oil them{line_break}" }
  line = items.map(item => item.text).join(" ")
  starts = sentence_starts("{margin}{above}{line}{line_break}Widgets Like{line_break}Gadgets")
  expect starts.has("Widgets") == items.all(item => item.is_picture)
  expect not starts.has("Like") and not starts.has("Gadgets")
}

table Braces | text: Str           | is_in_prose: Bool {
  type_name  | "\{Array}"          | true
  tag        | "\{% note %}"       | true
  variable   | "\{\{ site.name }}" | true
  escaped    | "\\\{a\\}"          | true
  link       | "[\{a}](b)"         | true
  address    | "/users/\{id}"      | true
  in_code    | "`\{a}`"            | false
  in_element | "<code>\{a}</code>" | false
  in_target  | "[a](\{b})"         | false
  unclosed   | "\{a"               | false
}

test "a capital is excused just when it's the first word after a closing brace" (
  uses: List<(Braces, Bool)>,
) {
  gap = each(" ", "\n", ", ", " `a` ", " **")
  text =
    uses.map(use => " {use.0.text}{gap}Widgets{if use.1 { "\n" } else { " " }}Gadgets").join("")
  words = read_words("we like{text}", format: each(Format.all))
  expect words.filter(word => word.text == "Widgets").map(word => word.starts_sentence)
    == uses.map(use => use.0.is_in_prose)
  expect not words.any(word => word.text == "Gadgets" and word.starts_sentence)
}

test "a capital is excused after a closing brace, and under a picture" with scenarios {
  page =
    "![The main screen](a.png)\nWidgets appear here.\n\n* `parts` \{Array} Widgets to show.\n\n"
      + ":::\{note}\nWidgets work.\n:::\n\n\{% note %}\nWidgets move.\n\{% endnote %}\n\n"
      + "Add widgets, or remove widgets.\nSort the Widgets.\n"
  with_files([("a.md", page)], () => {
    expect run_command("a.md") == found("""
      Use "widgets" (majority)
           6  widgets
           1  Widgets
                a.md:15:10: Widgets
      """)
  })
}

test "a phrase runs on from a bold line" with scenarios {
  with_files(
    [("rules", "prefer: single sign-on\n"), ("a.md", "**Use single**\nsign on here.\n")],
    () => {
      expect run_command("-g rules a.md") == found("""
        Use "single sign-on" (glossary)
             1  single sign on
                  a.md:1:7: single sign on
        """)
    },
  )
}

test "a ban on a capital alone lets it off after a closing brace" {
  page = "Use the \{name} Internet link.\nJoin the Internet.\n"
  expect report_on(page, "ban: Internet -> internet\n") == """
    Use "internet" (glossary)
         1  internet
         1  Internet
              a.md:2:10: Internet

    """
}
