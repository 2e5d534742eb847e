// Writes findings for a person to read. Each location is file:line:column, which editors follow.
import printf
import ./abbreviations { Finding }
import ./glossary { Glossary }
import ./prose { Place }
import ./tally { Group, Row }
import ./vote { Verdict }

// `names` has each document's name, by its number.
pub fn render(groups: [Group], findings: [Finding], style: Glossary, names: [Text]) -> Text {
  sections = groups.map(group => group_text(group, style, names))
    + findings.map(finding => finding_text(finding, style, names))
  sections.join("\n")
}

fn group_text(group: Group, style: Glossary, names: [Text]) -> Text {
  "{advice(group.verdict, style)}\n{rows_text(group.rows, names)}"
}

fn finding_text(finding: Finding, style: Glossary, names: [Text]) -> Text {
  short = finding.abbreviation
  match finding.problem {
    :used_early(uses, place) => {
      lines = uses.map(word => use_line(word.place, word.text, names)).join("")
      "{short} is used before it's spelled out, at {location(place, names)}\n{lines}"
    }
    :never_spelled_out(first, count) => {
      line = use_line(first.place, first.text, names)
      "{short} is never spelled out ({count.with_noun("use", "uses")})\n{line}"
    }
    :spelled_out_differently(group) =>
      "{short} is spelled out inconsistently. {group_text(group, style, names)}"
  }
}

fn advice(verdict: Verdict, style: Glossary) -> Text {
  match verdict {
    :glossary([]) => "Banned by the glossary"
    :glossary(allowed) => {
      written = allowed.map(spelling => style.as_written(spelling))
      "Use {quoted(written, " or ")} (glossary)"
    }
    :majority(winner) => "Use \"{winner}\" (majority)"
    :tie(tied) => "No winner: {quoted(tied, " and ")} are tied"
  }
}

fn quoted(spellings: [Text], conjunction: Str) -> Text {
  spellings.map(spelling => "\"{spelling}\"").join(conjunction)
}

fn rows_text(rows: [Row], names: [Text]) -> Text {
  var text = ""
  for row in rows {
    text.add("{"{row.count}".pad_start(6)}  {row.spellings.join(" or ")}\n")
    for use in row.listed { text.add(use_line(use.place, use.text, names)) }
  }

  text
}

fn use_line(place: Place, text: Str, names: [Text]) -> Text {
  "          {location(place, names)}: {text}\n"
}

fn location(place: Place, names: [Text]) -> Text {
  "{printf.replace_control_chars(names[place.document])}:{place.line}:{place.column}"
}
