// Reads the documents that the command line names.
import cli
import io
import ./markup { Format }

pub data Document { name: Text, text: Text }

pub fn Document.format(self) -> Format { format_of(@name) else :plain }

fn format_of(name: Str) -> Format? {
  match (try name.cut_last('.').1).lower_ascii() {
    "md" | "markdown" | "mdx" => :markdown
    "txt" | "text" => :plain
    else => none
  }
}

// With no operands, the one document is standard input.
pub fn load(operands: [cli.File]) -> List<Document> {
  if operands.is_empty() {
    text = io.read_stdin().into_text() else fail io.error("standard input", :not_utf8)
    return [Document { name: "stdin", text }]
  }

  operands.map(file => Document { name: file.text(), text: io.read_text(file.path()) })
}
