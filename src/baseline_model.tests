// Edits a manual, and compares each run with a model of the baseline. The model works from the text
// of the report that the program prints without one.
import server/scenarios { CommandResult, read_file, run_command, write_file }
import ./helpers/commands { with_files }

table Sentence | text: Str {
  hyphenated   | "We sign-in, and sign-in."
  spaced       | "We sign\nin."
  closed       | "Two signins."
  banned       | "The whitelist is whitelisted."
  short        | "A WS, two WSs."
  service      | "A web service (WS)."
  station      | "A work station (WS)."
  one_word     | "The workstation."
  undefined    | "The APIs, and an API."
}

table Rules | text: Str {
  empty     | ""
  terms     | "prefer: sign-in\nban: whitelist -> allowlist"
  long_form | "abbreviation: WS = web service\nban: whitelist"
}

table Page | path: Str {
  first    | "d/a.md"
  second   | "d/b \"c\".md"
}

table Operands | paths: Str {
  folder       | "d"
  dotted       | "./d/"
  one_page     | "d/a.md"
}

table Mode | option: Str {
  check    | ""
  accept   | "--accept"
  prune    | "--prune"
}

type Sentences = List<Sentence> where it.size <= 8

// Each round changes one page, may change the glossary, and then runs the program.
data Round {
  page: Page,
  added: Sentences,
  drops_first: Bool,
  rules: Rules?,
  operands: Operands,
  mode: Mode,
}

type Rounds = List<Round> where it.size <= 6

// A file, a kind and a text. The baseline has one of these for each use that it accepts.
type Use = (Text, Text, Text)

fn use_at(heading: Str, line: Str) -> Use? {
  listing = try line.strip_prefix("          ")
  [file, _, _, text] = listing.split_n(':', 4) else panic("a place and a text")
  if heading.cut_text(" is never spelled out") is (short, some(_)) {
    return ("", "undefined", short)
  }

  kind = if heading.contains("is used before") {
    "early"
  } else if heading.ends_with("(glossary)") or heading == "Banned by the glossary" {
    "glossary"
  } else {
    "variant"
  }

  (file.trim_prefix("./"), kind, text.trim())
}

fn findings_of(report: Str) -> List<List<Str>> {
  report.split_text("\n\n").map(finding => finding.lines())
}

fn uses_in(report: Str) -> List<Use> {
  findings_of(report).flat_map(lines => lines.filter_map(line => use_at(lines[0], line)))
}

fn times(use: Use, uses: [Use]) -> Int { uses.count(other => other == use) }

// Pairs the uses off, one for one, and returns those that found a partner.
fn in_both(uses: [Use], others: [Use]) -> List<Use> {
  var both = List<Use>()
  for use in uses {
    if times(use, both) < times(use, others) { both.push(use) }
  }

  both
}

fn file_of(accepted: [Use]) -> Text {
  var lines = accepted.sorted().map(use => {
    "{"{times(use, accepted)} {use.1} \"{use.2}\" {use.0}".trim()}\n"
  })

  lines.dedup()
  lines.join("")
}

fn expected_result(report: Str, accepted: [Use]) -> CommandResult {
  listed = uses_in(report)
  var findings = List<Text>(), left_out = 0
  for lines in findings_of(report) {
    var finding = "", lists_any = false
    for line in lines {
      use = use_at(lines[0], line) else {
        finding.add("{line}\n")
        continue
      }

      (allowed, now) = (times(use, accepted), times(use, listed))
      if now <= allowed {
        left_out += 1
      } else {
        lists_any = true
        finding.add(
          if allowed == 0 { "{line}\n" } else { "{line} ({allowed} of {now} accepted)\n" }
        )
      }
    }

    if lists_any { findings.push(finding) }
  }

  gone = accepted.size - in_both(accepted, listed).size
  CommandResult {
    exit_code: if findings.is_empty() { 0 } else { 1 },
    stdout: findings.join("\n"),
    stderr: "terms: {left_out} accepted, {gone} no longer found\n",
  }
}

test "checking, accepting and pruning agree with a model, as a manual changes" (
  start: (Sentences, Sentences),
  rounds: Rounds,
) with scenarios {
  set_time_limit(120s)
  with_files([("rules", "")], () => {
    var pages = [List<Sentence>(), List<Sentence>()], accepted = List<Use>()
    pages[0].append(start.0)
    pages[1].append(start.1)
    first = Round {
      page: :first,
      added: [],
      drops_first: false,
      rules: none,
      operands: :folder,
      mode: :accept,
    }

    for round in [first] + rounds {
      edit sentences = pages[Int(round.page)]
      if round.drops_first and not sentences.is_empty() { sentences.remove(0) }
      sentences.append(round.added)
      for page in Page.all {
        write_file(page.path, pages[Int(page)].map(sentence => sentence.text).join("\n"))
      }

      if round.rules is some(rules) { write_file("rules", rules.text) }

      plain = run_command("-g rules {round.operands.paths}").stdout
      match round.mode {
        :check => {}
        :accept => accepted = uses_in(plain)
        :prune => accepted = in_both(accepted, uses_in(plain))
      }

      expect run_command("-g rules -b base {round.mode.option} {round.operands.paths}")
        == expected_result(plain, accepted)
      expect read_file("base") == file_of(accepted)
    }
  })
}
