// Checks that the prose in callouts, tabs and MDX components is read as it would be outside them.
import server/scenarios { CommandResult, run_command }
import ./helpers/commands { found, with_files }
import ./helpers/reports { report_on }

const whitelist_rule = "ban: whitelist -> allowlist\n"

test "a banned word is found in a callout's body, but not in code" with scenarios {
  with_files(
    [
      ("rules", whitelist_rule),
      ("a.md", "!!! warning\n\n    Edit the whitelist first.\n\n    Then save the whitelist.\n"),
      (
        "b.md",
        "??? note\n\n    Edit the whitelist.\n\n    ```\n    whitelist add\n    ```\n\n"
          + "Run this.\n\n    whitelist add\n",
      ),
    ],
    () => {
      expect run_command("-g rules a.md") == found("""
        Use "allowlist" (glossary)
             2  whitelist
                  a.md:3:14: whitelist
                  a.md:5:19: whitelist
        """)
      expect run_command("-g rules b.md") == found("""
        Use "allowlist" (glossary)
             1  whitelist
                  b.md:3:14: whitelist
        """)
    },
  )
}

test "a sentence starts in a callout's body, and under a bold line" with scenarios {
  page = "!!! note\n    Widgets work.\n\n:::tip\nWidgets last.\n:::\n\n> [!TIP] Widgets bend.\n\n"
    + "**Before you start**\nWidgets need oil.\n\nThe widgets have a blue tip.\n"
  with_files([("a.md", page)], () => { expect run_command("a.md") == CommandResult {} })
}

test "a callout's title and the capitals inside its sentences are checked" with scenarios {
  page = "!!! note \"Whitelist rules\"\n    Widgets rust, so oil the Widgets.\n\n"
    + "Keep the widgets with other widgets.\n"
  with_files([("rules", whitelist_rule), ("a.md", page)], () => {
    expect run_command("-g rules a.md") == found("""
      Use "allowlist" (glossary)
           1  whitelist
                a.md:1:11: Whitelist

      Use "widgets" (majority)
           3  widgets
           1  Widgets
                a.md:2:30: Widgets
      """)
  })
}

test "a banned word is found in an MDX component, but not in imports or fenced code"
    with scenarios {
  page = "import Tabs from \"@theme/Tabs\";\nimport Whitelist from \"./parts\";\n\n"
    + "<Tabs>\n\n    Open the tabs and edit the whitelist.\n\n"
    + "    ```\n    whitelist add\n    ```\n\n</Tabs>\n"
  with_files(
    [("g.txt", "ban: whitelist\n"), ("a.mdx", page), ("b.md", "Run it.\n\n    whitelist show\n")],
    () => {
      expect run_command("-g g.txt a.mdx b.md") == found("""
        Banned by the glossary
             1  whitelist
                  a.mdx:6:32: whitelist
        """)
    },
  )
}

test "a banned word is found in a tab, but not in TOML front matter or code" with scenarios {
  page = "+++\nslug = \"whitelist\"\n+++\n\n"
    + "=== \"Linux\"\n\n    Edit the whitelist.\n\n    ```\n    whitelist add\n    ```\n\n"
    + "??? \"More\"\n\n    Widgets need a whitelist.\n\nThe widgets work.\n\n    whitelist show\n"
  with_files([("g.txt", whitelist_rule), ("a.md", page)], () => {
    expect run_command("-g g.txt a.md") == found("""
      Use "allowlist" (glossary)
           2  whitelist
                a.md:7:14: whitelist
                a.md:15:20: whitelist
      """)
  })
}

// `opener` is all that comes before the body's first line, and `margin` begins each later one.
table Container | opener: Str                | margin: Str | closer: Str {
  fixed         | "!!! note\n    "           | "    "      | ""
  folded        | "??? note\n\t"             | "\t"        | ""
  unfolded      | "???+ note \"Why so\"\n  " | "  "        | ""
  tab           | "=== \"Why so\"\n\n    "   | "    "      | ""
  only_title    | "!!! \"Why so\"\n    "     | "    "      | ""
  folded_title  | "??? \"\"\n\n\t"           | "\t"        | ""
  open_title    | "???+\"Why so\"\n  "       | "  "        | ""
  colons        | ":::tip\n"                 | ""          | ":::\n"
  spaced_colons | "::: tip Why so\n"         | ""          | ":::\n"
  quoted        | "> [!CAUTION]\n> "         | "> "        | ""
  list_item     | "- Why?\n\n  "             | "  "        | ""
  tight_item    | "- Why?\n  "               | "  "        | ""
}

fn Container.around(self, body: Str) -> Text {
  "{@opener}{body.lines().join("\n{@margin}")}\n{@closer}"
}

// All prose has "whitelist", and all code has "blacklist".
table Leaf  | text: Str {
  paragraph | "Edit the whitelist,\nand save the whitelist.\n"
  heading   | "## The whitelist\n"
  backticks | "```sh\nblacklist\n\n!!! note\n    blacklist\n```\n"
  tildes    | "~~~\nblacklist\n~~~\n"
}

type Content = leaf(Leaf) | nested(Container, List<Block>)
data Block { content: Content, follows_blank_line: Bool }

fn Block.text(self) -> Text {
  text = match @content {
    :leaf(leaf) => copy leaf.text
    :nested(container, body) => container.around(body.map(block => block.text()).join(""))
  }

  if @follows_blank_line { "\n{text}" } else { text }
}

test "each banned word in prose is listed at its place, and none in code" (
  blocks: List<(Block, Bool)>,
) {
  var page = ""
  for (block, has_code_after) in blocks {
    page.add(block.text())

    // Without a blank line, a list item would go on into the next paragraph.
    if block.content is :nested(:list_item | :tight_item, _) { page.add("\n") }
    if has_code_after {
      page.add("Run this.\n\n    blacklist\n\n    !!! blacklist blacklist\n\n")
    }
  }

  expect_prose_listed(page, "a.md")
}

fn expect_prose_listed(page: Str, name: Str) {
  var places = List<Text>()
  for index, line in page.lines() {
    if line.find_bytes("whitelist") is some(at) {
      places.push("{name}:{index + 1}:{at + 1}: whitelist")
    }
  }

  report = report_on(page.replace("\n", each("\n", "\r\n")), "ban: whitelist, blacklist", name)
  expect report.lines().filter(line => line.contains(name)).map(line => copy line.trim()) == places
}

// These are containers that only MDX has.
table Component | opener: Str                        | margin: Str | closer: Str {
  flush         | "<Note>\n\n"                       | ""          | "\n</Note>\n"
  narrow        | "<Tabs>\n\n  "                     | "  "        | "\n</Tabs>\n"
  wide          | "<TabItem value=\"a\">\n\n    "    | "    "      | "\n</TabItem>\n"
  tabbed        | "<Tabs.Item>\n\n\t"                | "\t"        | "\n</Tabs.Item>\n"
  tight         | "<Card>\n    "                     | "    "      | "</Card>\n"
  wrapped       | "<Card\n    icon=\"a\"\n>\n\n    " | "    "      | "\n</Card>\n"
  only_indent   | "\n        "                       | "        "  | "\n"
}

// `components` has the innermost first.
fn in_components(components: [Component], body: Str) -> Text {
  var page = copy body
  for component in components {
    page = "{component.opener}{page.lines().join("\n{component.margin}")}\n{component.closer}"
  }

  page
}

test "in MDX, each banned word in prose is listed however it's indented, and none in code" (
  parts: List<(List<Component>, Block)>,
) {
  texts = parts.map(((components, block)) => in_components(components, block.text()))
  expect_prose_listed(texts.join("\n"), "a.mdx")
}

// These have a closing tag that's less indented than their body.
type Indenting = Component where it is not :flush | :only_indent

test "a component's fence hides just its code, even if it's left open or is indented unevenly" (
  innermost: Indenting,
  outer: List<Component>,
) {
  body = each(
    "```\nblacklist\n\n<b>\n</b> blacklist\n",
    "```\nblacklist\n     ```\nwhitelist\n",
    "```\n@<b>\n\n@</b> blacklist\n```\nwhitelist\n",
  )

  page = outdented(in_components(outer, in_components([innermost], body)))
  expect_prose_listed("{page}\nwhitelist\n", "a.mdx")
}

// A line that begins with "@" isn't indented at all.
fn outdented(page: Str) -> Text {
  page.lines().map(line => "{line.cut('@').1 else line}\n").join("")
}

type IndentedCallout = Container
  where it is not :colons | :spaced_colons | :quoted | :list_item | :tight_item

test "a callout's fence hides nothing after it, even if it's left open or is indented unevenly" (
  callout: IndentedCallout,
  blocks: List<Block>,
) {
  body = each(
    "```\nblacklist\n",
    "```\nblacklist\n@whitelist\n",
    "```\nblacklist\n@```\n",
    "```\nblacklist\n@a\n\n@b\n```\n",
  )

  rest = blocks.map(block => "\n{block.text().replace("```sh", "```")}").join("")
  expect_prose_listed("{outdented(callout.around(body))}{rest}\nwhitelist\n", each("a.md", "a.mdx"))
}

// A paragraph has a block to itself in each of these.
type Holder = Container where it != :tight_item

type Components = List<Component> where it.size <= 3

// `containers` has the innermost first, and any `components` go around them. With `is_after_kind`,
// the paragraph begins on the line of a "> [!TIP]" inside them all.
data Setting {
  containers: List<Holder>,
  components: Components,
  is_after_kind: Bool,
  has_returns: Bool,
}

fn Setting.without_components(self) -> Setting { Setting { ..self, components: [] } }

fn Setting.name(self) -> Str {
  if @components.is_empty() { "a.md" } else { "a.mdx" }
}

fn Setting.around(self, paragraph: Str) -> Text {
  var page = copy paragraph
  if @is_after_kind { page = "> [!TIP] {page.replace("\n", "\n>        ")}" }
  for container in @containers { page = container.around(page) }
  page = in_components(@components, page)
  if @has_returns { page.replace("\n", "\r\n") } else { page }
}

// Moves each place in a report on a paragraph to where this setting puts it.
fn Setting.moved(self, report: Str) -> List<Text> {
  probe = @around("@").lines().map(line => line.find('@'))
  down = probe.find_where(found => found is not none) else panic("the paragraph's line")
  right = probe[down] else panic("the paragraph's column")
  report.lines().map(text => {
    [name, line, column, phrase] = text.split_n(':', 4) else return copy text
    "{name}:{number(line) + down}:{number(column) + right}:{phrase}"
  })
}

fn number(digits: Str) -> Int { digits.to_int() else panic("a line or a column") }

table Token | text: Str {
  capital   | "Widgets"
  lower     | "widgets"
  sign      | "sign"
  word_in   | "in"
  closed    | "Signin"
  banned    | "whitelist"
  short     | "SSO"
  bold      | "**Oil them**"
  code      | "`whitelist`"
  less      | "x<y"
  greater   | "y>x"
}

table Gap    | text: Str {
  space      | " "
  hyphen     | "-"
  line_break | "\n"
  comma      | ", "
  stop       | ". "
}

test "a paragraph has the same findings in a callout or a component, and the kind has none" (
  first: Token,
  rest: List<(Gap, Token)>,
  drawn: Setting,
) {
  setting = each(drawn.without_components(), drawn)
  paragraph = "{first.text}{rest.map(((gap, token)) => "{gap.text}{token.text}").join("")}"
  rules = "ban: whitelist, note, tip, caution"
  expect report_on(setting.around(paragraph), rules, setting.name()).lines().map(line => copy line)
    == setting.moved(report_on(paragraph, rules, setting.name()))
}

// What a paragraph has before a word, and whether that word then starts a sentence.
table Lead    | text: Str                             | starts_sentence: Bool {
  nothing     | ""                                    | true
  sentence    | "Oil them. "                          | true
  stars       | "**Before you start**\n"              | true
  underscores | "__Before you start__ \n"             | true
  partly_bold | "***Before** you start*\n"            | false
  all_italic  | "***Before you start***\n"            | true
  two_spans   | "**Before** **you start**\n"          | true
  with_code   | "**Before you pass `**options`**\n"   | true
  linked      | "[**Before you start**](#start)\n"    | true
  element     | "<strong>Before you start</strong>\n" | true
  punctuated  | "**Before you start:** "              | true
  same_line   | "**Before you start** "               | false
  wrapped     | "Before you start\n"                  | false
  italic      | "*Before you start*\n"                | false
  bold_ends   | "**Before** you **start**\n"          | false
  code_after  | "**Before you** `start`\n"            | false
  second_line | "Oil them\n**before you start**\n"    | false
  footnote    | "Oil them.[^oil] "                    | true
  exclaimed   | "Oil them![^oil] "                    | true
  noted_word  | "Oil them,[^oil] and "                | false
  quoted_url  | "“See https://a.example.” "           | true
  italic_url  | "_See https://a.example._ "           | true
  inner_url   | "See “https://a.example” for "        | false
  dash_name   | "Oil them &mdash; "                   | true
  quote_name  | "It says &ldquo;"                     | true
  other_name  | "Oil &amp; "                          | false
  full_width  | "Oil them！ "                         | true
}

test "a capital makes a variant just when it doesn't start a sentence" (drawn: Setting) {
  set_time_limit(120s)
  setting = each(drawn.without_components(), drawn)
  lead = each(Lead.all)
  page = "{setting.around("{lead.text}Widgets work.")}\n\nThe widgets work."
  verdict = report_on(page, "", setting.name()).lines().first().map(line => copy line) else ""
  expect verdict
    == if lead.starts_sentence { "" } else { "No winner: \"Widgets\" and \"widgets\" are tied" }
}
