// Hides whatever isn't prose, such as code and Markdown's own marks. Each hidden character is
// replaced by one placeholder, so lines and columns stay as they were.
import ./callouts

part inline_markup

// The placeholders are Unicode noncharacters, which are set aside for this kind of use.
pub const invisible: Char = '\u{fdd0}'      // A phrase reads straight through it.
pub const opaque: Char = '\u{fdd1}'         // It ends a phrase, but not a sentence.
pub const boundary: Char = '\u{fdd2}'       // It ends a block, such as a heading or a list item.
pub const bold_line_end: Char = '\u{fdd3}'  // It's invisible, and ends a line that's all bold.

// In plain text, indented lines are prose, and a line of tildes is an underline and not a fence.
pub type Format = markdown | plain

type Role = prose | space | dash | invisible | opaque | boundary | bold_line_end

// There's a role for each byte of the text.
type Page { bytes: [u8], roles: List<Role> }

pub fn mask(text: Str, format: Format) -> Text {
  var page = Page { bytes: text.bytes, roles: List.filled(text.size, Role.prose) }
  page.mark_blocks(text, format)
  page.mark_inline()
  page.mark_bold_lines(text)

  var masked = "", at = 0
  for c in text.chars {
    masked.push_char(match page.roles[at] {
      :prose => c
      :space => ' '
      :dash => '—'
      :invisible => invisible
      :opaque => opaque
      :boundary => boundary
      :bold_line_end => bold_line_end
    })

    if c == '\n' and page.roles[at] != :prose { masked.push('\n') }
    at += c.utf8_size()
  }

  masked
}

fn Page.mark(edit self, from: Int, to: Int, role: Role) {
  for at in from..to { @roles[at] = role }
}

// The run of marks that opened a code block.
type Fence { marks: Text, is_indented: Bool }

// What the lines so far mean for the next one.
type Context {
  fence: Fence? = none,
  open_callouts: callouts.Nest = callouts.Nest.new(),
  quote_depth: Int = 0,
  list_quote_depth: Int? = none,  // This is the outermost list's, or none outside a list.
  is_in_paragraph: Bool = false,
}

fn Page.mark_blocks(edit self, text: Str, format: Format) {
  var from = front_matter_size(text), context = Context {}
  @mark(0, from, :boundary)
  for line in text[from..].split_inclusive('\n') {
    @mark_line(line, from, format, edit context)
    from += line.size
  }
}

// Front matter begins with a setting. Otherwise the first line is just a rule across the page.
fn front_matter_size(text: Str) -> Int {
  lines = text.split_inclusive('\n')
  [first, second, ..] = lines else return 0
  if first.trim_end() != "---" or not second.has(':') { return 0 }
  last = lines[1..].find_where(line => line.trim_end() == "---") else return 0
  lines[..last + 2].sum(line => line.size)
}

const margin_marks = ascii_set(" \t>")

// What can be told about a line without the ones before it.
type Line {
  text: Str,
  margin: Str,       // spaces, tabs and a quotation's marks
  marker_size: Int,  // 0 unless it's a list item
  lead: Str,         // the margin, the marker and any more margin, as in "- > "
  body: Str,         // what follows the marker, trimmed
  callout: callouts.Opener?,
}

fn Line.of(text: Str, format: Format) -> Line {
  indent = text.bytes.skip(0, margin_marks)
  marker_size = list_marker_size(text[indent..])
  lead = text[..text.bytes.skip(indent + marker_size, margin_marks)]
  callout = match format {
    :markdown => callouts.opener(text[lead.size..].trim_end(), is_quoted: lead.has('>'))
    :plain => none
  }

  body = text[indent + marker_size..].trim()
  Line { text, margin: text[..indent], marker_size, lead, body, callout }
}

fn Line.is_blank(self) -> Bool { @marker_size == 0 and @body.is_empty() }

fn Line.is_indented(self) -> Bool { @text.starts_with("    ") or @text.starts_with("\t") }

fn Line.is_heading(self) -> Bool {
  @body.starts_with("#") and @body.trim_start_chars("#").starts_with(" ")
}

fn Line.quote_depth(self) -> Int { @lead.count(">") }

fn Page.mark_line(edit self, text: Str, from: Int, format: Format, edit context: Context) {
  line = Line.of(text, format)
  to = from + text.size
  if not context.is_in_paragraph { context.end_quoted_list(line) }

  // A fence that's left open in a callout mustn't hide the rest of the page.
  ends_callout = not line.is_blank() and context.open_callouts.end_at(line.margin)
  if ends_callout { context.fence = none }

  is_indented_code = format == :markdown and line.is_indented() and context.allows_indented_code()
  if is_indented_code or context.read_fence(line, format) or line.has_no_prose() {
    @mark(from, to, :boundary)
    context.is_in_paragraph = false
    return
  }

  // The line may have no margin, so the break before it is a boundary too.
  starts_block = ends_callout or not context.continues_paragraph(line)
  if starts_block and from > 0 { @roles[from - 1] = :boundary }
  marker_end = from + line.margin.size + line.marker_size
  @mark(from, marker_end, if starts_block { :boundary } else { :invisible })

  if line.is_heading() { @roles[marker_end] = :boundary }
  if line.callout is some(opener) { @mark(from, from + line.lead.size + opener.size, :boundary) }
  is_title = line.is_heading() or line.callout?.style.has_title == true
  if is_title and text.ends_with("\n") { @roles[to - 1] = :boundary }

  if starts_block { context.start_block(line) }
  context.quote_depth = line.quote_depth()
  context.is_in_paragraph = not line.is_heading()
}

fn Context.continues_paragraph(self, line: Line) -> Bool {
  @is_in_paragraph
    and line.marker_size == 0
    and not line.is_heading()
    and line.callout is none
    and line.quote_depth() <= @quote_depth
}

fn Context.start_block(edit self, line: Line) {
  if not line.text.bytes[0].is_space() { @list_quote_depth = none }

  // A list in an indented callout isn't recorded, or it would outlast the callout.
  if line.marker_size > 0 and @open_callouts.is_empty() {
    depth = line.margin.count(">")
    @list_quote_depth = min(@list_quote_depth else depth, depth)
  }

  if line.callout?.style == :indented { @open_callouts.open(line.lead) }
}

fn Context.end_quoted_list(edit self, line: Line) {
  if @list_quote_depth is some(depth) and line.quote_depth() < depth { @list_quote_depth = none }
}

// The lines of an indented fence are left for read_fence, which has to see the one that closes it.
fn Context.allows_indented_code(self) -> Bool {
  not @is_in_paragraph
    and @list_quote_depth is none
    and @open_callouts.is_empty()
    and @fence?.is_indented != true
}

// Returns true if the line opens a fenced code block, is in one or closes it.
fn Context.read_fence(edit self, line: Line, format: Format) -> Bool {
  body = line.body
  marks = body[..body.bytes.skip(0, fence_marks)]
  if @fence is some(opening) {
    if marks == body and marks.starts_with(opening.marks) { @fence = none }
    return true
  }

  opens = (marks.starts_with("~~~") and format == :markdown)
    or (marks.starts_with("```") and not body[marks.size..].has('`'))
  if opens { @fence = Fence { marks, is_indented: line.is_indented() } }
  opens
}

const fence_marks = ascii_set("`~")
const rule_marks = ascii_set("-=*_~|:+ \t")
const digits = ascii_set("0123456789")

// A blank line, a rule, a heading's underline or a link's definition.
fn Line.has_no_prose(self) -> Bool {
  if @callout is not none { return false }
  if @body.trim_chars(rule_marks).is_empty() { return true }
  (label, some(rest)) = @body.cut(']') else return false
  label.starts_with("[") and not label.starts_with("[^") and rest.starts_with(":")
}

// Measures a marker such as "- ", "12. " or "* [x] ", and returns 0 if there's none.
fn list_marker_size(line: Str) -> Int {
  number = line.bytes.skip(0, digits)
  is_marker = match line.get(number) {
    some('-' | '*' | '+') => number == 0
    some('.' | ')') => number > 0
    else => false
  }

  if not is_marker or line.get(number + 1) is not some(' ' | '\t') { return 0 }
  has_checkbox = ["[ ] ", "[x] ", "[X] "].any(box => line[number + 2..].starts_with(box))
  number + if has_checkbox { 6 } else { 2 }
}
