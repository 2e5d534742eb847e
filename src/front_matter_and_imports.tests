// Writes pages with front matter and MDX's imports, and checks that just their prose is read.
import ./documents { Document }
import ./prose

// Each extension, with whether it's some kind of Markdown, and whether it's MDX.
const extensions = [
  ("md", true, false),
  ("markdown", true, false),
  ("mdx", true, true),
  ("MDX", true, true),
  ("txt", false, false),
]

fn words_read(page: Str, extension: Str) -> List<Text> {
  document = Document { name: "a.{extension}", text: page.replace("\n", each("\n", "\r\n")) }
  prose.read_words(document.text, format: document.format()).map(word => word.text)
}

// A line of settings or of JavaScript, which may be much like Markdown.
table Line    | text: Str {
  plain       | "a = hidden"
  comment     | "# hidden"
  indented    | "    hidden,"
  tag_end     | "  >"
  rule        | "---"
  longer_rule | "++++"
  item        | "- hidden"
}

fn text_of(lines: [Line]) -> Text { lines.map(line => "{line.text}\n").join("") }

test "in Markdown, all is skipped from a first line of +++ to the next, if there is one" (
  paragraphs: List<List<Line>>,
  is_first: Bool,
  is_closed: Bool,
) {
  (extension, is_markdown, _) = each(extensions)
  settings = paragraphs.map(lines => "hidden\n{text_of(lines)}").join("\n")
  page = "{if is_first { each("", "\u{feff}") } else { "\n" }}+++\n{settings}"
    + if is_closed { "+++\nprose\n\n+++\n\nprose" } else { "\nprose" }

  words = words_read(page, extension)
  is_front_matter = is_markdown and is_first and is_closed
  expect words.has("hidden") == (not is_front_matter and not paragraphs.is_empty())
  expect words.count(word => word == "prose") == page.count("prose")
}

// None of these is JavaScript.
table Lookalike | text: Str {
  wrapped       | "prose\nimport prose\nexport prose"
  capital       | "Import prose"
  longer_word   | "important prose"
  alone         | "export\nprose"
  item          | "- import prose"
  quotation     | "> export prose"
  component     | "<Note>\n\n  import prose\n\n</Note>"
  code          | "```\nimport a\n```\nprose"
}

// What comes between a blank line and a block, if anything does.
table Lead | text: Str {
  nothing  | ""
  heading  | "# prose\n"
  fence    | "```\n```\n"
}

table Keyword | text: Str {
  imports     | "import"
  exports     | "export"
}

type Block = prose(Lookalike) | script(Lead, Keyword, List<Line>)

fn Block.text(self) -> Text {
  match self {
    :prose(kind) => "{kind.text}\n"
    :script(lead, keyword, lines) => "{lead.text}{keyword.text} hidden\n{text_of(lines)}"
  }
}

test "in MDX, a block that begins with import or export is skipped, up to a blank line" (
  blocks: List<Block>,
) {
  (extension, _, is_mdx) = each(extensions)
  page = blocks.map(block => block.text()).join(each("\n", " \t\n"))

  words = words_read(page, extension)
  expect words.has("hidden") == (not is_mdx and page.contains("hidden"))
  expect words.count(word => word == "prose") == page.count("prose")
}
