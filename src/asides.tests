// Checks that comments and code elements are skipped, and that nothing in them changes how the rest
// of a page is read.
import server/scenarios { run_command }
import ./helpers/commands { found, with_files }
import ./helpers/reports { report_on }
import ./prose

table Kind | opener: Str                    | closer: Str {
  comment  | "<!--"                         | "-->"
  pre      | "<pre>"                        | "</pre>"
  nested   | "<div><PRE class=\"a\"><code>" | "</code></PRE></div>"
  code     | "<code>"                       | "</code>"
  script   | "<script>"                     | "</script>"
  style    | "<style>"                      | "</style>"
}

table Inner   | text: Str {
  word        | "hidden"
  blank       | ""
  backticks   | "```"
  labeled     | "```hidden"
  tildes      | "~~~~"
  underline   | "    ~~~^~~"
  tick        | "` hidden"
  indented    | "    hidden"
  item        | "- hidden"
  quotation   | "> hidden"
  heading     | "# hidden"
  callout     | "!!! hidden"
  script      | "import hidden"
  definition  | "[hidden]: hidden"
  rule        | "***"
  placeholder | "<prefix> <codec>"
}

// What a line has before an opener.
table Lead | text: Str {
  nothing  | ""
  sentence | "prose "
  wrapped  | "prose\nprose "
  code     | "`<pre> <!--` "
}

// What comes after a closer. Whether each word is read depends on all that came before it.
table Tail  | text: Str {
  nothing   | ""
  same_line | " word"
  next_line | "\nword"
  tick      | " ` word"
  indented  | "\n\n    word"
  wrapped   | "\n    word"
  fence     | "\n\n```\n<pre> <!-- hidden\n```"
  tildes    | "\n\n~~~\nword\n~~~\nword"
  script    | "\nimport word"
}

table Container | lead: Str        | margin: Str {
  page          | ""               | ""
  quotation     | "> "             | "> "
  item          | "- "             | "  "
  callout       | "!!! note\n    " | "    "
  outdented     | "!!! note\n    " | ""
}

data Sample { container: Container, lead: Lead, kind: Kind, lines: List<Inner>, tail: Tail }

// The closer shares the last line.
fn Sample.text(self, is_empty: Bool) -> Text {
  inside = if is_empty { "" } else { @lines.map(line => "\n{line.text}").join("") }
  body = "{@lead.text}{@kind.opener}{inside}{@kind.closer}{@tail.text}"
  "{@container.lead}{body.replace("\n", "\n{@container.margin}")}\n\nprose\n\n"
}

test "nothing in a comment or a code element changes how the text after it is read" (
  samples: List<Sample>,
  format: Format,
  has_returns: Bool,
) {
  [full, empty] = [false, true].map(is_empty => {
    page = samples.map(sample => sample.text(is_empty)).join("")
    prose.read_words(if has_returns { page.replace("\n", "\r\n") } else { page }, format: format)
      .map(word => (word.text, word.joint, word.starts_sentence))
  }) else panic("two pages")

  expect full == empty
  expect full.count(word => word.0 == "prose")
    == samples.sum(sample => sample.text(is_empty: true).count("prose"))
  expect not full.any(word => word.0 == "hidden")
}

// What may touch a comment on either side.
table Neighbor | text: Str {
  word         | "prose"
  capital      | "Prose"
  address      | "https://a.example/b"
  space        | " "
  stop         | "."
  line_break   | "\n"
  paragraph    | "\n\n"
  item         | "\n- "
  bold         | "**"
  code         | "`\{/*`"
  fence        | "\n\n```\n\{/*\n```\n"
}

test "an MDX comment is read just as an HTML comment is" (
  comments: List<(List<Neighbor>, List<Inner>)>,
) {
  [mdx, html] = [("\{/*", "*/}"), ("<!--", "-->")].map(((opener, closer)) => {
    var page = ""
    for (neighbors, lines) in comments {
      page.add(neighbors.map(neighbor => neighbor.text).join(""))

      // Without the space, a quotation's mark would make "<!-->", which is a whole comment.
      page.add("{opener} {lines.map(line => line.text).join("\n")}{closer}")
    }

    prose.read_words(page, format: :mdx).map(word => (word.text, word.joint, word.starts_sentence))
  }) else panic("two pages")

  expect mdx == html
}

test "an MDX comment is prose in other files, and so is one that's never closed" {
  (page, format) =
    each(("\{/* a */} b", Format.markdown), ("\{/* a */} b", :plain), ("\{/* a\n\nb", :mdx))
  expect prose.read_words(page, format: format).map(word => word.text) == ["a", "b"]
}

test "an MDX comment isn't prose" with scenarios {
  page = "\{/* Edit the\nwhitelist. */}\n\nSave the \{/* whitelist */} whitelist.\n"
  with_files([("glossary.txt", "ban: whitelist\n"), ("a.mdx", page)], () => {
    expect run_command("-g glossary.txt a.mdx") == found("""
      Banned by the glossary
           1  whitelist
                a.mdx:4:28: whitelist
      """)
  })
}

test "a fence's marks in <pre> or a comment hide nothing after it" with scenarios {
  page = "<pre>\nx = a + b;\n    ~~~^~~\nwhitelist\n</pre>\n\nEdit the whitelist.\n\n"
    + "<!--\n```\n-->\n\nSave the whitelist.\n\n```\n<pre>\n<!--\n```\n\nRead the whitelist.\n"
  with_files([("glossary.txt", "ban: whitelist\n"), ("a.md", page)], () => {
    expect run_command("-g glossary.txt a.md") == found("""
      Banned by the glossary
           3  whitelist
                a.md:7:10: whitelist
                a.md:13:10: whitelist
                a.md:20:10: whitelist
      """)
  })
}

test "an opener that a sentence mentions leaves the rest of the sentence to be read" {
  page = "Wrap the whitelist in <pre> and save the whitelist.\n\n```html\nwhitelist </pre>\n"
    + "whitelist\n```\n\nEdit the whitelist.\n"
  expect report_on(page, "ban: whitelist\n") == """
    Banned by the glossary
         3  whitelist
              a.md:1:10: whitelist
              a.md:1:42: whitelist
              a.md:8:10: whitelist

    """
}
