// Follows each piece of advice in a report, and checks that the glossary has nothing against it.
import ./documents { Document }
import ./glossary
import ./main

// Any of these can share a glossary.
const rules = [
  "ban: master",
  "ban: mirror -> copy",
  "ban: server node",
  "ban: main server -> main service",
  "prefer: master setup",
  "prefer: chess master",
  "prefer: sign-on",
  "prefer: setup, set up",
  "ban: Sub-Query -> subquery",
  "prefer: Node",
  "ban: nest",
  "prefer: net",
]

// One of each makes a long form of MSN.
const firsts = ["master", "chess master", "main", "Main", "mirrored", "masterful"]

const seconds = [
  "server", "sign-on", "signon", "Sign On", "setup", "set up", "set-ups", "sub-queries",
]

const thirds = [
  "node", "Node", "nodes", "nesting", "nestings", "Nestings", "netting", "Nettings", "net-tings",
]

type First = Int where 0 <= it < firsts.size
type Second = Int where 0 <= it < seconds.size
type Third = Int where 0 <= it < thirds.size

data Sentence { first: First, second: Second, third: Third, has_lead: Bool, spells_out: Bool }

fn Sentence.text(self) -> Text {
  phrase = "{firsts[@first]} {seconds[@second]} {thirds[@third]}"
  "{if @has_lead { "We like " } else { "" }}{phrase}{if @spells_out { " (MSN)" } else { "" }}."
}

test "an author who takes any advice doesn't go against the glossary" (
  sentences: List<Sentence>,
  has_rule: [Bool; rules.size],
  ignore_case: Bool,
) {
  var lines = ""
  for at, rule in rules {
    if has_rule[at] { lines.add("{rule}\n") }
  }

  style = glossary.parse(lines)
  manual = Document { name: "a.md", text: sentences.map(sentence => sentence.text()).join("\n") }

  // Only advice has quotes.
  var followed = ""
  for at, piece in main.check([manual], style, ignore_case).split('"').list() {
    if at % 2 == 1 { followed.add("We like {piece}.\n") }
  }

  for section in main.find([manual, Document { name: "b.md", text: followed }], style) {
    expect not section.any(
      line => line is :use(key, _) and key.kind == :glossary and key.file == "b.md"
    )
  }
}
