import cli
import io
import ./documents { Document }
import ./prose
import ./report
import ./terms

// Finds competing spellings, hyphenations and abbreviations in a set of documents.
// Exits with 0 if they're consistent, 1 if it finds anything, and 2 if it can't check them.
data Options {
  paths: List<cli.File>,  // the documents, in reading order (default: standard input)
}

Options is cli.Cli { paths as "PATH" }

// Returns the report, which is empty if there's nothing to find.
fn check(set: [Document]) -> Text {
  var words = List<prose.Word>()
  for number, document in set { words.append(prose.read_words(document.text, number)) }
  report.render(terms.find_groups(words), set.map(document => document.name))
}

fn run(options: Options) -> u8 {
  findings = check(documents.load(options.paths))
  io.with_stdout(add => add(findings))
  if findings.is_empty() { 0 } else { 1 }
}

fn main() -> u8 {
  options = cli.read<Options>("terms") catch e { return cli.report(e) }
  run(options) catch e { io.report(2, "terms: {e}") }
}
