import ./prose

// Returns the words that are read, with "/" where a sentence starts and "," where a phrase ends.
fn read(text: Str, format: Format = :markdown) -> Text {
  prose.read_words(text, format: format)
    .map(word => {
      before = if word.starts_sentence {
        "/"
      } else if word.joint == :stop {
        ","
      } else {
        word.joint.text
      }

      "{before}{word.text}"
    })
    .join("")
}

test "fenced code is skipped, up to a fence that's as long" {
  expect read("a\n````sh\nb\n```\n~~~~\nc\n````\nd\n- ~~~\n  e\n  ~~~\nf") == "/a/d/f"
}

test "tildes under a plain heading don't hide the rest" {
  expect read("a\n~~~~\nb", :plain) == "/a/b"
}

test "indented code is skipped, but only in Markdown and outside a paragraph or a list" {
  expect read("a\n    b\n\n    c\n\td\n\n- e\n\n    f\n\ng\n\n    h") == "/a b/e/f/g"
  expect read("a\n\n    b", :plain) == "/a/b"
}

test "front matter and link definitions are skipped" {
  expect read("---\ntitle: a\n---\nb\n\n[c]: https://d\n[^1]: e") == "/b/1/e"
  expect read("---\na\n---\nb") == "/a/b"
}

test "a heading or a list item is a block of its own" {
  expect read("a\n## b c\nd\n- e\n  f\n2. g\n* [x] h\n\ni\n===\nj") == "/a/b c/d/e f/g/h/i/j"
}

test "a phrase goes on through a quotation's marks" {
  expect read("a\n> sign\n> in\r\n>\r\n> sign-\n> in") == "/a/sign in/sign-in"
}

test "hidden text leaves places as they were" {
  words = prose.read_words("```\r\né\r\n```\r\n# a\r\n> - b")
  expect words.map(word => (word.place.line, word.place.column)) == [(4, 3), (5, 5)]
}
