// Recognizes where Markdown's callouts open, and where an indented one ends.
import unicode

// `text` is a line without its margin.
pub fn is_opener(text: Str) -> Bool {
  marks = ["!!!", "???+", "???"].first_where(known => text.starts_with(known)) else return false
  starts_with_letter(text[marks.size..].trim_start())
}

fn starts_with_letter(text: Str) -> Bool {
  text.first_chars(1).chars.any(c => unicode.is_letter(c))
}

// The indented callouts that are open, outermost first. Each is kept as the least margin that a
// line of its body can have, which includes the marks of any quotation that it's in.
pub type Nest { margins: List<Text> }

pub fn Nest.new() -> Nest { Nest { margins: [] } }

pub fn Nest.is_empty(self) -> Bool { @margins.is_empty() }

// `marker_size` measures any list marker between the opening line's margin and its marks.
pub fn Nest.open(edit self, margin: Str, marker_size: Int) {
  @margins.push(without_tabs(margin) + " ".repeat(marker_size + 1))
}

// Ends the callouts that text with this margin isn't indented under. Returns true if there are any.
pub fn Nest.end_at(edit self, margin: Str) -> Bool {
  before = @margins.size
  while @margins.last() is some(least) and not without_tabs(margin).starts_with(least) {
    _ = @margins.pop()
  }

  @margins.size < before
}

fn without_tabs(margin: Str) -> Text { margin.replace("\t", "    ") }
