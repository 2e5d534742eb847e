// Writes pages with callouts, and checks that a callout changes nothing about what's found in it.
import ./documents { Document }
import ./glossary
import ./main

fn report_on(text: Str, rules: Str) -> Text {
  main.check([Document { name: "a.md", text }], glossary.parse(rules))
}

// `opener` is all that comes before the body's first line, and `margin` begins each later one.
table Container | opener: Str                | margin: Str | closer: Str {
  fixed         | "!!! note\n    "           | "    "      | ""
  folded        | "??? note\n\t"             | "\t"        | ""
  unfolded      | "???+ note \"Why so\"\n  " | "  "        | ""
  tab           | "=== \"Why so\"\n\n    "   | "    "      | ""
  only_title    | "!!! \"Why so\"\n    "     | "    "      | ""
  folded_title  | "??? \"\"\n\n\t"           | "\t"        | ""
  open_title    | "???+\"Why so\"\n  "       | "  "        | ""
  colons        | ":::tip\n"                 | ""          | ":::\n"
  spaced_colons | "::: tip Why so\n"         | ""          | ":::\n"
  quoted        | "> [!CAUTION]\n> "         | "> "        | ""
  list_item     | "- Why?\n\n  "             | "  "        | ""
  tight_item    | "- Why?\n  "               | "  "        | ""
}

fn Container.around(self, body: Str) -> Text {
  "{@opener}{body.lines().join("\n{@margin}")}\n{@closer}"
}

// All prose has "whitelist", and all code has "blacklist".
table Leaf  | text: Str {
  paragraph | "Edit the whitelist,\nand save the whitelist.\n"
  heading   | "## The whitelist\n"
  backticks | "```sh\nblacklist\n\n!!! note\n    blacklist\n```\n"
  tildes    | "~~~\nblacklist\n~~~\n"
}

type Content = leaf(Leaf) | nested(Container, List<Block>)
data Block { content: Content, follows_blank_line: Bool }

fn Block.text(self) -> Text {
  text = match @content {
    :leaf(leaf) => copy leaf.text
    :nested(container, body) => container.around(body.map(block => block.text()).join(""))
  }

  if @follows_blank_line { "\n{text}" } else { text }
}

test "each banned word in prose is listed at its place, and none in code" (
  blocks: List<(Block, Bool)>,
) {
  var page = ""
  for (block, has_code_after) in blocks {
    page.add(block.text())

    // Without a blank line, a list item would go on into the next paragraph.
    if block.content is :nested(:list_item | :tight_item, _) { page.add("\n") }
    if has_code_after {
      page.add("Run this.\n\n    blacklist\n\n    !!! blacklist blacklist\n\n")
    }
  }

  var places = List<Text>()
  for index, line in page.lines() {
    if line.find_bytes("whitelist") is some(at) {
      places.push("a.md:{index + 1}:{at + 1}: whitelist")
    }
  }

  report = report_on(page.replace("\n", each("\n", "\r\n")), "ban: whitelist, blacklist")
  expect report.lines().filter(line => line.contains("a.md")).map(line => copy line.trim())
    == places
}

// A paragraph has a block to itself in each of these.
type Holder = Container where it != :tight_item

// `containers` has the innermost first. With `is_after_kind`, the paragraph begins on the line of
// a "> [!TIP]" inside them all.
data Setting { containers: List<Holder>, is_after_kind: Bool, has_returns: Bool }

fn Setting.around(self, paragraph: Str) -> Text {
  var page = copy paragraph
  if @is_after_kind { page = "> [!TIP] {page.replace("\n", "\n>        ")}" }
  for container in @containers { page = container.around(page) }
  if @has_returns { page.replace("\n", "\r\n") } else { page }
}

// Moves each place in a report on a paragraph to where this setting puts it.
fn Setting.moved(self, report: Str) -> List<Text> {
  probe = @around("@").lines().map(line => line.find('@'))
  down = probe.find_where(found => found is not none) else panic("the paragraph's line")
  right = probe[down] else panic("the paragraph's column")
  report.lines().map(text => {
    [name, line, column, phrase] = text.split_n(':', 4) else return copy text
    "{name}:{number(line) + down}:{number(column) + right}:{phrase}"
  })
}

fn number(digits: Str) -> Int { digits.to_int() else panic("a line or a column") }

table Token | text: Str {
  capital   | "Widgets"
  lower     | "widgets"
  sign      | "sign"
  word_in   | "in"
  closed    | "Signin"
  banned    | "whitelist"
  short     | "SSO"
  bold      | "**Oil them**"
  code      | "`whitelist`"
  less      | "x<y"
  greater   | "y>x"
}

table Gap    | text: Str {
  space      | " "
  hyphen     | "-"
  line_break | "\n"
  comma      | ", "
  stop       | ". "
}

test "a paragraph has the same findings in a callout, and the kind has none" (
  first: Token,
  rest: List<(Gap, Token)>,
  setting: Setting,
) {
  paragraph = "{first.text}{rest.map(((gap, token)) => "{gap.text}{token.text}").join("")}"
  rules = "ban: whitelist, note, tip, caution"
  expect report_on(setting.around(paragraph), rules).lines().map(line => copy line)
    == setting.moved(report_on(paragraph, rules))
}

// What a paragraph has before a word, and whether that word then starts a sentence.
table Lead    | text: Str                             | starts_sentence: Bool {
  nothing     | ""                                    | true
  sentence    | "Oil them. "                          | true
  stars       | "**Before you start**\n"              | true
  underscores | "__Before you start__ \n"             | true
  partly_bold | "***Before** you start*\n"            | false
  all_italic  | "***Before you start***\n"            | true
  two_spans   | "**Before** **you start**\n"          | true
  with_code   | "**Before you pass `**options`**\n"   | true
  linked      | "[**Before you start**](#start)\n"    | true
  element     | "<strong>Before you start</strong>\n" | true
  punctuated  | "**Before you start:** "              | true
  same_line   | "**Before you start** "               | false
  wrapped     | "Before you start\n"                  | false
  italic      | "*Before you start*\n"                | false
  bold_ends   | "**Before** you **start**\n"          | false
  code_after  | "**Before you** `start`\n"            | false
  second_line | "Oil them\n**before you start**\n"    | false
  footnote    | "Oil them.[^oil] "                    | true
  exclaimed   | "Oil them![^oil] "                    | true
  noted_word  | "Oil them,[^oil] and "                | false
  quoted_url  | "“See https://a.example.” "           | true
  italic_url  | "_See https://a.example._ "           | true
  inner_url   | "See “https://a.example” for "        | false
  dash_name   | "Oil them &mdash; "                   | true
  quote_name  | "It says &ldquo;"                     | true
  other_name  | "Oil &amp; "                          | false
  full_width  | "Oil them！ "                         | true
}

test "a capital makes a variant just when it doesn't start a sentence" (setting: Setting) {
  lead = each(Lead.all)
  page = "{setting.around("{lead.text}Widgets work.")}\n\nThe widgets work."
  verdict = report_on(page, "").lines().first().map(line => copy line) else ""
  expect verdict
    == if lead.starts_sentence { "" } else { "No winner: \"Widgets\" and \"widgets\" are tied" }
}
