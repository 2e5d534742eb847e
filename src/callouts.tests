// Writes pages with callouts, and checks that a callout changes nothing about what's found in it.
import ./documents { Document }
import ./glossary
import ./main

fn report_on(text: Str, rules: Str) -> Text {
  main.check([Document { name: "a.md", text }], glossary.parse(rules))
}

// `margin` begins each line of the body.
table Container | opener: Str         | margin: Str | closer: Str {
  fixed         | "!!! note"          | "    "      | ""
  folded        | "??? note"          | "\t"        | ""
  unfolded      | "???+ note \"Why\"" | "  "        | ""
  colons        | ":::tip"            | ""          | ":::\n"
  spaced_colons | "::: tip Why"       | ""          | ":::\n"
  quoted        | "> [!CAUTION]"      | "> "        | ""
  list_item     | "- Why?"            | "  "        | ""
}

fn Container.around(self, body: Str) -> Text {
  "{@opener}\n{body.lines().map(line => "{@margin}{line}\n").join("")}{@closer}"
}

// All prose has "whitelist", and all code has "blacklist".
table Leaf  | text: Str {
  paragraph | "Edit the whitelist,\nand save the whitelist.\n"
  heading   | "## The whitelist\n"
  backticks | "```sh\nblacklist\n\n!!! note\n    blacklist\n```\n"
  tildes    | "~~~\nblacklist\n~~~\n"
}

type Content = leaf(Leaf) | nested(Container, List<Block>)
data Block { content: Content, follows_blank_line: Bool }

fn Block.text(self) -> Text {
  text = match @content {
    :leaf(leaf) => copy leaf.text
    :nested(container, body) => container.around(body.map(block => block.text()).join(""))
  }

  if @follows_blank_line { "\n{text}" } else { text }
}

test "each banned word in prose is listed at its place, and none in code" (
  blocks: List<(Block, Bool)>,
) {
  var page = ""
  for (block, has_code_after) in blocks {
    page.add(block.text())

    // Without a blank line, a list item would go on into the next paragraph.
    if block.content is :nested(:list_item, _) { page.add("\n") }
    if has_code_after {
      page.add("Run this.\n\n    blacklist\n\n    !!! blacklist blacklist\n\n")
    }
  }

  var places = List<Text>()
  for index, line in page.lines() {
    if line.find_bytes("whitelist") is some(at) {
      places.push("a.md:{index + 1}:{at + 1}: whitelist")
    }
  }

  report = report_on(page.replace("\n", each("\n", "\r\n")), "ban: whitelist, blacklist")
  expect report.lines().filter(line => line.contains("a.md")).map(line => copy line.trim())
    == places
}
