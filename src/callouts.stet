// Recognizes where Markdown's callouts open, and where an indented one ends.
import unicode

// `size` measures the marks and any kind. The rest of the line is a title, or else begins the body.
pub data Opener { style: Style, size: Int }

pub table Style | has_title: Bool {
  indented      | true   // !!! note, or === "Title"
  fenced        | true   // :::note
  quoted        | false  // > [!NOTE]
}

// `text` is a line without its margin.
pub fn opener(text: Str, is_quoted: Bool) -> Opener? {
  match try text.get(0) {
    '!' | '?' => {
      marks = try ["!!!", "???+", "???"].first_where(known => text.starts_with(known))
      size = try (kind_end(text, marks.size) else title_start(text, marks.size))
      Opener { style: :indented, size }
    }
    '=' if text.starts_with("===") => Opener { style: :indented, size: try title_start(text, 3) }
    ':' if text.starts_with(":::") => Opener {
      style: :fenced,
      size: try kind_end(text, text.bytes.skip(0, ":")),
    }
    '[' if is_quoted and text.starts_with("[!") => {
      end = try kind_end(text, 2)
      is_link = text[end..].starts_with("](")
      if is_link or text.get(end) != ']' { return none }
      Opener { style: :quoted, size: end + 1 }
    }
    else => none
  }
}

const blanks = ascii_set(" \t")
const after_kind = ascii_set(" \t\"[]\{")

// Returns none if no kind follows the marks.
fn kind_end(text: Str, marks_size: Int) -> Int? {
  from = text.bytes.skip(marks_size, blanks)
  if not starts_with_letter(text[from..]) { return none }
  if text[from..].find_in(after_kind) is some(size) { from + size } else { text.size }
}

// Returns none if no title in double quotes follows the marks.
fn title_start(text: Str, marks_size: Int) -> Int? {
  from = text.bytes.skip(marks_size, blanks)
  if (try text[from..].strip_prefix("\"")).has('"') { from } else { none }
}

fn starts_with_letter(text: Str) -> Bool {
  text.first_chars(1).chars.any(c => unicode.is_letter(c))
}

// The indented callouts that are open, outermost first. Each is kept as the least margin that a
// line of its body can have, which includes the marks of any quotation that it's in.
pub type Nest { margins: List<Text> }

pub fn Nest.new() -> Nest { Nest { margins: [] } }

pub fn Nest.depth(self) -> Int { @margins.size }

// `lead` is what the opening line has before its marks. The body has spaces under a list marker.
pub fn Nest.open(edit self, lead: Str) {
  var margin = ""
  for c in with_four_space_tabs(lead).chars {
    margin.push(if c == '>' { '>' } else { ' ' })
  }

  @margins.push("{margin} ")
}

// Returns how many callouts stay open for text with this margin.
pub fn Nest.depth_at(self, margin: Str) -> Int {
  if @margins.is_empty() { return 0 }
  expanded = with_four_space_tabs(margin)
  innermost = @margins.find_last_where(least => expanded.starts_with(least)) else return 0
  innermost + 1
}

pub fn Nest.truncate(edit self, depth: Int) { @margins.truncate(depth) }

// A callout's margin has no tab stops, unlike a list's, so a space and a tab are five columns wide.
fn with_four_space_tabs(margin: Str) -> Text { margin.replace("\t", "    ") }
