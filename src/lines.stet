// Reads one line of a page, for what can be told about it without the lines before it.
import ./callouts

// MDX is Markdown with no indented code. Plain text has none either, and there a line of tildes is
// an underline and not a fence.
pub type Format = markdown | mdx | plain

const margin_marks = ascii_set(" \t>")

pub type Line {
  pub readonly text: Str,
  pub readonly margin: Str,       // spaces, tabs and a quotation's marks
  pub readonly marker_size: Int,  // 0 unless it's a list item
  pub readonly lead: Str,         // the margin, the marker and any more of either, as in "- > 1. "
  pub readonly body: Str,         // what follows the lead, trimmed
  pub readonly callout: callouts.Opener?,
}

pub fn Line.of(text: Str, format: Format) -> Line {
  indent = text.bytes.skip(0, margin_marks)
  marker_size = list_marker_size(text[indent..])
  lead = text[..if marker_size == 0 { indent } else { lead_size(text) }]
  callout = match format {
    :markdown | :mdx => callouts.opener(text[lead.size..].trim_end(), is_quoted: lead.has('>'))
    :plain => none
  }

  Line { text, margin: text[..indent], marker_size, lead, body: text[lead.size..].trim(), callout }
}

fn lead_size(line: Str) -> Int {
  var size = 0
  loop {
    size = line.bytes.skip(size, margin_marks)
    marker_size = list_marker_size(line[size..])
    if marker_size == 0 { return size }
    size += marker_size
  }
}

pub fn Line.is_blank(self) -> Bool { @marker_size == 0 and @body.is_empty() }

pub fn Line.is_indented(self) -> Bool { @text.starts_with("    ") or @text.starts_with("\t") }

pub fn Line.is_heading(self) -> Bool {
  @body.starts_with("#") and @body.trim_start_chars("#").starts_with(" ")
}

pub fn Line.quote_depth(self) -> Int { @lead.count(">") }

pub fn Line.fence_marks(self) -> Str { @body[..@body.bytes.skip(0, fence_marks)] }

pub fn Line.opens_fence(self, format: Format) -> Bool {
  marks = @fence_marks()
  (marks.starts_with("~~~") and format != :plain)
    or (marks.starts_with("```") and not @body[marks.size..].has('`'))
}

pub fn Line.could_close(self, marks: Str) -> Bool {
  @body == @fence_marks() and @body.starts_with(marks)
}

const fence_marks = ascii_set("`~")
const rule_marks = ascii_set("-=*_~|:+ \t")
const digits = ascii_set("0123456789")

// A blank line, a rule, a heading's underline or a link's definition.
pub fn Line.has_no_prose(self) -> Bool {
  if @callout is not none { return false }
  if @body.trim_chars(rule_marks).is_empty() { return true }
  (label, some(rest)) = @body.cut(']') else return false
  target = rest.strip_prefix(":") else return false
  label.starts_with("[") and not label.starts_with("[^") and is_link_target(target.trim())
}

// A definition has one address, and then perhaps a title. A sentence has more.
fn is_link_target(text: Str) -> Bool {
  (_, after_address) = text.cut(if text.starts_with("<") { '>' } else { ' ' })
  title = (after_address else "").trim()
  match title.get(0) {
    none => true
    some('"' | '\'') => title[1..].find(title[0]) == title.size - 2
    some('(') => title.ends_with(")")
    else => false
  }
}

// Measures a marker such as "- ", "12. " or "* [x] ", and returns 0 if there's none.
fn list_marker_size(line: Str) -> Int {
  number = line.bytes.skip(0, digits)
  is_marker = match line.get(number) {
    some('-' | '*' | '+') => number == 0
    some('.' | ')') => number > 0
    else => false
  }

  if not is_marker or line.get(number + 1) is not some(' ' | '\t') { return 0 }
  has_checkbox = ["[ ] ", "[x] ", "[X] "].any(box => line[number + 2..].starts_with(box))
  number + if has_checkbox { 6 } else { 2 }
}
