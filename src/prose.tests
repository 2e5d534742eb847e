fn texts(text: Str) -> List<Text> { read_words(text).map(word => word.text) }

fn second_joint(text: Str) -> Joint { read_words(text)[1].joint }

fn sentence_starts(text: Str) -> List<Text> {
  read_words(text).filter(word => word.starts_sentence).map(word => word.text)
}

test "punctuation inside a word is part of it" {
  expect texts("Don’t use Node.js, .NET, C++ or C# for R&D.")
    == ["Don't", "use", "Node.js", ".NET", "C++", "or", "C#", "for", "R&D"]
  expect texts("'snake_case' a+b end...next") == ["snake_case", "a", "b", "end", "next"]
}

test "differences that can't be seen are removed" {
  expect texts("cafe\u{301} docu\u{ad}ment") == ["café", "document"]
}

test "a line break joins words as a space does, and keeps a hyphen" {
  expect second_joint(each("sign in", "sign\nin", "sign \r\n  in", "sign\u{a0}in")) == :space
  expect second_joint(each("sign-in", "sign-\nin", "sign- \r\n  in", "sign\u{2011}in")) == :hyphen
  expect second_joint("and/or") == :slash
}

test "a hard break is a line break, however it's written" {
  hard_break = each("  \n", "\\\n", "\\\r\n")
  expect second_joint("sign{hard_break}in") == :space
  expect second_joint("sign-{hard_break}in") == :hyphen
}

test "punctuation or a blank line ends a phrase" {
  expect second_joint(each("sign. In", "sign\n \nin", "sign - in", "sign--in", "pre- and")) == :stop
}

test "sentences start after their punctuation and labels, and not after a line break" {
  expect sentence_starts("One two. Three\nFour? Five: Six, \"Seven\" Eight; Nine\n\nTen")
    == ["One", "Three", "Five", "Six", "Seven", "Ten"]
  expect sentence_starts("2.1 One Two\n\nb) Three Four") == ["2.1", "One", "b", "Three"]
}

test "each stop, dash, opening quote and round bracket starts a sentence" {
  for mark in ".!?:…—–•¿¡。！？：".chars {
    expect sentence_starts("one{mark} Two") == ["one", "Two"]
  }

  for mark in "\"'“‘«‹„‚(".chars { expect sentence_starts("one {mark}Two") == ["one", "Two"] }
  expect sentence_starts("one «{each(" ", "\u{a0}")}Two") == ["one", "Two"]
  expect sentence_starts("one{each(" - ", "--", "\n-")}Two") == ["one", "Two"]
  expect sentence_starts("step one{each(", ", "; ", "” ", ") ", "-", "/")}Two") == ["step"]
}

test "a title has no full stop, and may leave minor words and a compound's tail in lower case" {
  expect read_words(each("Open the Panel", "A Web-based Panel"))[1].casing == :title
  expect read_words(each("Open the Panel.", "Open your Panel", "the Panel"))[1].casing == :sentence
}

test "a sentence starts after a hard break, or a heading that has no blank line under it" {
  expect sentence_starts("One two  \nThree four\\\nFive") == ["One", "Three", "Five"]
  expect sentence_starts("Getting Started\nOne two") == ["Getting", "One"]
  expect sentence_starts("Open the\nPanel") == ["Open"]
  expect second_joint("Sign\nIn now") == :space
}

test "a line that ends in a hyphen isn't a heading" {
  expect sentence_starts("Open the Web-\nHook Editor now") == ["Open"]
}

test "columns count characters, and not a byte-order mark" {
  places = read_words("\u{feff}é b\r\n\r\n  c", document: 4).map(word => word.place)
  expect places.map(place => (place.document, place.line, place.column))
    == [(4, 1, 1), (4, 1, 3), (4, 3, 3)]
}

const item_marks = [
  "-", "*", "+", "1.", "12)", "b.", "b)", "B)", "(b)", "iv)", "(iv)",
  "•", "◦", "▪", "‣", "·", "–", "→", "✅", "⚠️",
]

type ItemMark = Int where 0 <= it < item_marks.size

test "each item of a list starts one sentence, whatever marks it" (
  items: List<(ItemMark, Bool, Bool)>,
) {
  var text = "Do these"
  for (mark, is_indented, is_wrapped) in items {
    text.add("\n{if is_indented { "  " } else { "" }}{item_marks[mark]} First")
    text.add("{if is_wrapped { "\n" } else { " " }}(or second) Third thing")
  }

  starts = read_words(text, format: each(:markdown, :plain))
    .filter(word => word.starts_sentence and word.text is "First" | "Third" | "thing")
    .map(word => word.text)
  expect starts == List<Text>.filled(items.size, "First")
}
