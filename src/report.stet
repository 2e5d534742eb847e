// Writes findings for a person to read. Each location is file:line:column, which editors follow.
import printf
import ./prose { Place }
import ./tally { Group, Row }
import ./vote { Verdict }

// `names` has each document's name, by its number.
pub fn render(groups: [Group], names: [Text]) -> Text {
  groups.map(group => "{advice(group.verdict)}\n{rows_text(group.rows, names)}").join("\n")
}

fn advice(verdict: Verdict) -> Text {
  match verdict {
    :glossary([]) => "Banned by the glossary"
    :glossary(allowed) => "Use {quoted(allowed, " or ")} (glossary)"
    :majority(winner) => "Use \"{winner}\" (majority)"
    :tie(tied) => "No winner: {quoted(tied, " and ")} are tied"
  }
}

fn quoted(spellings: [Text], conjunction: Str) -> Text {
  spellings.map(spelling => "\"{spelling}\"").join(conjunction)
}

fn rows_text(rows: [Row], names: [Text]) -> Text {
  var text = ""
  for row in rows {
    text.add("{"{row.count}".pad_start(6)}  {row.spellings.join(" or ")}\n")
    for use in row.listed { text.add(use_line(use.place, use.text, names)) }
  }

  text
}

fn use_line(place: Place, text: Str, names: [Text]) -> Text {
  "          {location(place, names)}: {text}\n"
}

fn location(place: Place, names: [Text]) -> Text {
  "{printf.replace_control_chars(names[place.document])}:{place.line}:{place.column}"
}
