// Writes pages of fenced code in nested containers, and checks that just their prose is read.
import ./prose

// `lead` begins the first line, and `margin` each later one. `is_ended_by_twin` is false if a
// second one straight after the first would be read as more of it.
table Container | lead: Str         | margin: Str | is_ended_by_twin: Bool {
  quotation     | "> "              | "> "        | false
  wide_quote    | " > "             | " > "       | false
  bullet        | "- "              | "  "        | true
  wide_bullet   | "*   "            | "    "      | true
  numbered      | "10. "            | "    "      | true
  after_text    | "1. prose\n\n   " | "   "       | true
  task          | "- [x] prose\n  " | "  "        | true
}

fn Container.around(self, body: Str) -> Text { "{@lead}{body.lines().join("\n{@margin}")}\n" }

type Style = backticks | tildes

// A line of code, which may be much like the one that would close its fence.
table Code | before: Str | after: Str? {
  blank    | ""          | none
  word     | "code"      | none
  quoted   | "> "        | ""
  bulleted | "- "        | ""
  numbered | "1. "       | ""
  indented | "    "      | ""
  labeled  | ""          | "code"
}

data Example { marks: Style, lines: List<Code>, is_closed: Bool }

fn Example.text(self) -> Text {
  marks = if @marks == :backticks { "```" } else { "~~~" }
  lines = @lines.map(line => {
    if line.after is some(after) { "{line.before}{marks}{after}\n" } else { "{line.before}\n" }
  })

  "{marks}code\n{lines.join("")}code\n{if @is_closed { "{marks}\nprose\n" } else { "" }}"
}

// `containers` has the innermost first.
data Sample { fence: Example, containers: List<Container>, is_repeated: Bool }

fn Sample.text(self) -> Text {
  outermost = @containers.last() else return Example { ..@fence, is_closed: true }.text()
  var text = @fence.text()
  for container in @containers { text = container.around(text) }
  if @is_repeated and outermost.is_ended_by_twin { text.repeat(2) } else { text }
}

test "all the prose around fenced code is read, and none of the code" (samples: List<Sample>) {
  page = samples.map(sample => "{sample.text()}\nprose\n\n").join("")
  words = prose.read_words(page.replace("\n", each("\n", "\r\n")))
  expect words.map(word => word.text).join(" ")
    == List.filled(page.count("prose"), "prose").join(" ")
}
