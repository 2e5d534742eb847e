// Hides whatever isn't prose, such as code and Markdown's own marks. Each hidden character is
// replaced by one placeholder, so lines and columns stay as they were.
import ./blocks
import ./fences
import ./lines { Format, Line }

part asides, inline_markup

// The placeholders are Unicode noncharacters, which are set aside for this kind of use.
pub const invisible: Char = '\u{fdd0}'         // A phrase reads straight through it.
pub const opaque: Char = '\u{fdd1}'            // It ends a phrase, but not a sentence.
pub const boundary: Char = '\u{fdd2}'          // It ends a block, such as a heading or a list item.
pub const bold_line_end: Char = '\u{fdd3}'     // It's invisible, and ends a line that's all bold.
pub const picture_line_end: Char = '\u{fdd4}'  // It's invisible, and ends a line of only pictures.

type Role =
  | prose
  | space
  | dash
  | invisible
  | opaque
  | boundary
  | picture_start
  | bold_line_end
  | picture_line_end

// There's a role for each byte of the text.
type Page { text: Str, bytes: [u8], format: Format, roles: List<Role> }

pub fn mask(text: Str, format: Format) -> Text {
  var page = Page { text, bytes: text.bytes, format, roles: List.filled(text.size, Role.prose) }
  page.mark_blocks()
  page.mark_line_ends()

  var masked = "", at = 0
  for c in text.chars {
    masked.push_char(match page.roles[at] {
      :prose => c
      :space => ' '
      :dash => '—'
      :invisible => invisible
      :opaque => opaque
      :boundary | :picture_start => boundary
      :bold_line_end => bold_line_end
      :picture_line_end => picture_line_end
    })

    if c == '\n' and page.roles[at] != :prose { masked.push('\n') }
    at += c.utf8_size()
  }

  masked
}

fn Page.mark(edit self, from: Int, to: Int, role: Role) {
  for at in from..to { @roles[at] = role }
}

// A block's inline markup is read as soon as a line seems to end the block. That may find a comment
// or a code element that's still open. The line is then only part of that aside, so the context
// never advances past it, and the block goes on after the closer.
fn Page.mark_blocks(edit self) {
  var from = front_matter_size(@text, @format), context = blocks.Context.new(@format)
  @mark(0, from, :boundary)

  var inline_end = from
  while from < @text.size {
    line = Line.of(@text[from..@line_end(from)], @format)
    reading = context.read(line)
    @mark_line(from, line, reading.kind)
    if reading.kind != :continuation and @mark_inline(edit inline_end, from) == :in_aside {
      from = @line_end(inline_end)
      @mark(inline_end, from, :prose)  // `mark_line` may have hidden what follows the closer.
    } else {
      context.advance(line, reading)
      from += line.text.size
    }
  }

  _ = @mark_inline(edit inline_end, from)
}

fn Page.mark_line(edit self, from: Int, line: Line, kind: blocks.Kind) {
  match kind {
    :block_start => @mark_block_start(from, line)
    :continuation => @mark(from, from + line.lead.size, :invisible)
    :fence_opening | :script | :no_prose => @mark(from, from + line.text.size, :boundary)
  }
}

fn Page.mark_block_start(edit self, from: Int, line: Line) {
  // The line may have no margin, so the break before it is a boundary too.
  lead_end = from + line.lead.size
  @mark(max(from - 1, 0), lead_end, :boundary)

  if line.is_heading() { @roles[lead_end] = :boundary }
  if line.callout is some(opener) { @mark(lead_end, lead_end + opener.size, :boundary) }
  is_title = line.is_heading() or line.callout?.style.has_title == true
  if is_title and line.text.ends_with("\n") { @roles[from + line.text.size - 1] = :boundary }
}

fn Page.line_start(self, at: Int) -> Int {
  if @bytes[..at].find_last('\n') is some(line_break) { line_break + 1 } else { 0 }
}

fn Page.line_end(self, at: Int) -> Int {
  if @bytes[at..].find('\n') is some(size) { at + size + 1 } else { @bytes.size }
}

// After "---", front matter begins with a setting. Otherwise that's just a rule across the page.
fn front_matter_size(text: Str, format: Format) -> Int {
  lines = text.split_inclusive('\n')
  [first, second, ..] = lines else return 0
  marks = first.trim_end()
  opens = (marks == "---" and second.has(':')) or (marks == "+++" and format != :plain)
  if not opens { return 0 }
  last = lines[1..].find_where(line => line.trim_end() == marks) else return 0
  lines[..last + 2].sum(line => line.size)
}
