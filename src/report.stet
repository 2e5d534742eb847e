// Writes findings for a person to read. Each location is file:line:column, which editors follow.
import printf
import ./abbreviations { Finding }
import ./baseline { Key, Kind }
import ./glossary { Glossary }
import ./prose { Place }
import ./tally { Group }
import ./vote { Verdict }

// A summary is a piece of advice, or a row with its count. A use is one that's listed.
pub type Line = summary(Text) | use(Key, Text)

// The lines of one finding.
pub type Section = List<Line>

pub fn render(sections: [Section]) -> Text {
  var report = ""
  for at, section in sections {
    if at > 0 { report.add("\n") }
    for line in section {
      match line {
        :summary(text) => report.add("{text}\n")
        :use(_, text) => report.add("          {text}\n")
      }
    }
  }

  report
}

// `names` has each document's name, by its number.
pub fn sections(
  groups: [Group],
  findings: [Finding],
  style: Glossary,
  names: [Text],
) -> List<Section> {
  shown = names.map(name => printf.replace_control_chars(name))
  groups.map(group => group_section("", group, style, shown))
    + findings.map(finding => finding_section(finding, style, shown))
}

fn group_section(opening: Str, group: Group, style: Glossary, names: [Text]) -> Section {
  kind: Kind = if group.verdict is :glossary(_) { :glossary } else { :variant }
  var lines: Section = [:summary("{opening}{advice(group.verdict, style)}")]
  for row in group.rows {
    lines.push(:summary("{"{row.count}".pad_start(6)}  {row.spellings.join(" or ")}"))
    for use in row.listed { lines.push(use_line(kind, use.place, use.text, names)) }
  }

  lines
}

fn finding_section(finding: Finding, style: Glossary, names: [Text]) -> Section {
  short = finding.abbreviation
  match finding.problem {
    :used_early(uses, place) => {
      var lines: Section = [
        :summary("{short} is used before it's spelled out, at {location(place, names)}"),
      ]
      for word in uses { lines.push(use_line(:early, word.place, word.text, names)) }
      lines
    }
    :never_spelled_out(first, count) => [
      :summary("{short} is never spelled out ({count.with_noun("use", "uses")})"),
      :use(
        Key { kind: :undefined, text: short, file: none },
        "{location(first.place, names)}: {first.text}",
      ),
    ]
    :spelled_out_differently(group) =>
      group_section("{short} is spelled out inconsistently. ", group, style, names)
  }
}

fn advice(verdict: Verdict, style: Glossary) -> Text {
  match verdict {
    :glossary([]) => "Banned by the glossary"
    :glossary(allowed) => "Use {quoted(allowed, " or ", style)} (glossary)"
    :majority(winner) => "Use \"{style.as_written(winner)}\" (majority)"
    :tie(tied) => "No winner: {quoted(tied, " and ", style)} are tied"
  }
}

fn quoted(spellings: [Text], conjunction: Str, style: Glossary) -> Text {
  spellings.map(spelling => "\"{style.as_written(spelling)}\"").join(conjunction)
}

fn use_line(kind: Kind, place: Place, text: Str, names: [Text]) -> Line {
  key = Key { kind, text, file: baseline.file_name(names[place.document]) }
  :use(key, "{location(place, names)}: {text}")
}

fn location(place: Place, names: [Text]) -> Text {
  "{names[place.document]}:{place.line}:{place.column}"
}
