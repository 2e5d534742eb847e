import cli
import io
import system
import ./abbreviations
import ./baseline { Baseline }
import ./comparison
import ./documents { Document }
import ./glossary { Glossary }
import ./lexicon { Lexicon }
import ./prose
import ./report { Section }
import ./terms

// Finds competing spellings, hyphenations and abbreviations in a set of documents.
// Exits with 0 if they're consistent, 1 if it finds anything, and 2 if it can't check them.
data Options {
  paths: List<cli.File>,  // files or folders, in reading order (default: standard input)
  glossary: cli.File?,    // a file of preferred and banned phrases
  ignore_case: Bool,      // let spellings that differ only in capitals vote as one
  baseline: cli.File?,    // a file of accepted findings, which aren't reported
  accept: Bool,           // first replace the baseline with all of today's findings
  prune: Bool,            // first take the findings that have gone out of the baseline
}
  where not (accept and prune), "--accept and --prune can't be used together",
    baseline is not none or not (accept or prune), "--accept and --prune need a --baseline"

Options is cli.Cli {
  paths as "PATH",
  glossary as "-g --glossary FILE",
  ignore_case as "-i --ignore-case",
  baseline as "-b --baseline FILE"
}

// Returns the report, which is empty if there's nothing to find.
pub fn check(set: [Document], style: Glossary, ignore_case: Bool = false) -> Text {
  report.render(find(set, style, ignore_case))
}

pub fn find(set: [Document], style: Glossary, ignore_case: Bool = false) -> List<Section> {
  var words = List<prose.Word>()
  for number, document in set {
    words.append(prose.read_words(document.text, number, document.format()))
  }

  lexicon = Lexicon.of(words, style)
  report.sections(
    terms.find_groups(words, lexicon, ignore_case),
    abbreviations.find_problems(words, style, lexicon),
    style,
    set.map(document => document.name),
  )
}

type BadLine { message: Text }

fn load_glossary(file: cli.File) -> Glossary {
  text = io.read_text(file.path())
  glossary.parse(text) catch e {
    fail BadLine { message: "{file.text()}:{e.line}: {e.problem.message()}" }
  }
}

// `bytes` is none if the file is missing, which only --accept allows.
fn parse_baseline(bytes: [u8]?, file: cli.File, is_accepting: Bool) -> Baseline {
  if bytes is none and not is_accepting { fail io.error(file.path(), :missing) }
  text = (bytes else []).utf8() else fail io.error(file.path(), :not_utf8)
  baseline.parse(text) catch e {
    fail BadLine { message: "{file.text()}:{e.line}: {e.problem.message()}" }
  }
}

fn load_baseline(file: cli.File, is_accepting: Bool) -> Baseline {
  bytes: List<u8>? = io.read(file.path()) catch io.Error { reason: :missing, .. } { none }
  parse_baseline(bytes, file, is_accepting)
}

// Accepts or prunes, and returns what it wrote. It reads the file again, since pruning an earlier
// copy could put back a line that another run has taken out.
fn rewrite_baseline(file: cli.File, listed: Baseline, is_accepting: Bool) -> Baseline {
  var written = Baseline.of([])
  io.update(file.path(), bytes => {
    before = parse_baseline(bytes, file, is_accepting)
    written = if is_accepting { listed } else { before.pruned(listed) }
    written.text().into_bytes()
  })

  written
}

type SameFile {}

fn run(options: Options) -> u8 {
  style = if options.glossary is some(file) { load_glossary(file) } else { Glossary.empty() }
  file = options.baseline else {
    set = documents.load(options.paths, options.glossary, none)
    return print_report(check(set, style, options.ignore_case))
  }

  var accepted = load_baseline(file, options.accept)

  // An empty glossary would pass for a baseline.
  if options.accept
      and options.glossary is some(rules)
      and io.is_same_file(rules.path(), file.path()) {
    fail SameFile {}
  }

  sections = find(documents.load(options.paths, options.glossary, file), style, options.ignore_case)
  if options.accept or options.prune {
    accepted = rewrite_baseline(file, comparison.accepting(sections), options.accept)
  }

  compared = comparison.compare(sections, accepted)
  code = print_report(report.render(compared.sections))
  io.report(code, "terms: {compared.accepted} accepted, {compared.no_longer_found} no longer found")
}

// Returns the exit code.
fn print_report(findings: Str) -> u8 {
  io.with_stdout(add => add(findings))
  if findings.is_empty() { 0 } else { 1 }
}

fn main() -> u8 {
  options = cli.read<Options>("terms", reject_repeats: true) catch e { return cli.report(e) }
  run(options) catch e {
    match e {
      io.Error(reason) => io.report(2, "terms: {reason}")
      documents.EmptyFolder(folder) =>
        io.report(2, "terms: {folder.name} has no Markdown or text files")
      documents.NothingToCheck(_) => match (options.glossary, options.baseline) {
        (_, none) => io.report(2, "terms: there's nothing to check but the glossary")
        (none, _) => io.report(2, "terms: there's nothing to check but the baseline")
        else => io.report(2, "terms: there's nothing to check but the glossary or the baseline")
      }
      SameFile(_) => io.report(2, "terms: the baseline can't also be the glossary")
      BadLine(bad) => io.report(2, "terms: {system.unquoted_line(bad.message)}")
    }
  }
}
