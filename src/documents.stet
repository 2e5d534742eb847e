// Reads the documents that the command line names.
import cli
import io
import ./lines { Format }

pub data Document { name: Text, text: Text }

pub fn Document.format(self) -> Format { format_of(@name) else :plain }

fn format_of(name: Str) -> Format? {
  match (try name.cut_last('.').1).lower_ascii() {
    "md" | "markdown" => :markdown
    "mdx" => :mdx
    "txt" | "text" => :plain
    else => none
  }
}

// `seen` identifies the files that were read, so that one that's named twice is counted once.
type Loader { baseline: Path?, documents: List<Document> = [], seen: Set<(Int, Int)> = Set() }

pub type EmptyFolder { pub name: Text }
pub type NothingToCheck {}

// With no operands, the one document is standard input. The glossary and the baseline are never
// documents, even in a folder that's named.
pub fn load(operands: [cli.File], glossary: cli.File?, baseline: cli.File?) -> List<Document> {
  // A check can't pass without reading something.
  claim if succeeds { not result.is_empty() }

  if operands.is_empty() {
    text = io.read_stdin().into_text() else fail io.error("standard input", :not_utf8)
    return [Document { name: "stdin", text }]
  }

  var loader = Loader { baseline: baseline?.path() }
  loader.skip_baseline()
  if glossary is some(file) { _ = loader.is_new(file.path()) }
  for operand in operands {
    if io.stat(operand.path())?.kind == :folder {
      loader.add_folder(operand.path(), operand.text())
    } else {
      loader.add_file(operand.path(), operand.text())
    }
  }

  if loader.documents.is_empty() { fail NothingToCheck {} }
  loader.documents
}

fn Loader.add_folder(edit self, folder: Path, name: Str) {
  entries = io.walk(folder, enter: below => not is_hidden(below)).filter(entry => {
    entry.stat.kind == :file and not is_hidden(entry.name) and format_of(entry.name) is not none
  })

  // Finding nothing to read mustn't look like finding nothing wrong.
  if entries.is_empty() { fail EmptyFolder { name } }
  for (_, below) in entries.map(entry => (reading_order(entry.name), entry.name)).sorted() {
    path = folder.inside(below) else panic("a walk stays inside its folder")
    @add_file(path, "{name.trim_end_chars("/")}/{below}")
  }
}

// Returns a key that sorts as the path's bytes do, except that numbers compare by their values.
// Each is written as one "0", and then its length and its digits, without leading zeros.
fn reading_order(path: Str) -> List<Int> {
  var key = List<Int>()
  for run in path.bytes.chunks_by(byte => byte.is_digit()) {
    is_number = run[0].is_digit()
    bytes = if is_number { run.trim_start_chars("0") } else { run }
    if is_number { key.append([Int('0'), bytes.size]) }
    for byte in bytes { key.push(byte) }
  }

  key
}

fn is_hidden(path: Str) -> Bool { path.split('/').any(name => name.starts_with(".")) }

fn Loader.add_file(edit self, path: Path, name: Str) {
  if @is_new(path) { @documents.push(Document { name, text: io.read_text(path) }) }
}

fn Loader.is_new(edit self, path: Path) -> Bool {
  stat = io.stat(path) else fail io.error(path, :missing)
  @skip_baseline()  // Another run may have replaced it with a new file.
  is_new = not @seen.has((stat.device, stat.inode))
  @seen.add((stat.device, stat.inode))
  is_new
}

fn Loader.skip_baseline(edit self) {
  if @baseline is some(path) and io.stat(path) is some(stat) {
    @seen.add((stat.device, stat.inode))
  }
}
