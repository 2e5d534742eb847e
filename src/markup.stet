// Hides whatever isn't prose, such as code and Markdown's own marks. Each hidden character is
// replaced by one placeholder, so lines and columns stay as they were.
import ./callouts
import ./containers
import ./lines { Format, Line }

part asides, inline_markup

// The placeholders are Unicode noncharacters, which are set aside for this kind of use.
pub const invisible: Char = '\u{fdd0}'         // A phrase reads straight through it.
pub const opaque: Char = '\u{fdd1}'            // It ends a phrase, but not a sentence.
pub const boundary: Char = '\u{fdd2}'          // It ends a block, such as a heading or a list item.
pub const bold_line_end: Char = '\u{fdd3}'     // It's invisible, and ends a line that's all bold.
pub const picture_line_end: Char = '\u{fdd4}'  // It's invisible, and ends a line of only pictures.

type Role =
  | prose
  | space
  | dash
  | invisible
  | opaque
  | boundary
  | picture_start
  | bold_line_end
  | picture_line_end

// There's a role for each byte of the text.
type Page { text: Str, bytes: [u8], format: Format, roles: List<Role> }

pub fn mask(text: Str, format: Format) -> Text {
  var page = Page { text, bytes: text.bytes, format, roles: List.filled(text.size, Role.prose) }
  page.mark_blocks()
  page.mark_line_ends()

  var masked = "", at = 0
  for c in text.chars {
    masked.push_char(match page.roles[at] {
      :prose => c
      :space => ' '
      :dash => '—'
      :invisible => invisible
      :opaque => opaque
      :boundary | :picture_start => boundary
      :bold_line_end => bold_line_end
      :picture_line_end => picture_line_end
    })

    if c == '\n' and page.roles[at] != :prose { masked.push('\n') }
    at += c.utf8_size()
  }

  masked
}

fn Page.mark(edit self, from: Int, to: Int, role: Role) {
  for at in from..to { @roles[at] = role }
}

// The run of marks that opened a code block, and how far it's indented in its container.
type Fence {
  marks: Text,
  indent: Int,
  quote_depth: Int,
  is_in_component: Bool,  // It's indented in MDX.
  has_outdented_code: Bool = false,
}

// What the lines so far mean for the next one.
type Context {
  fence: Fence? = none,
  cut_fence: Fence? = none,  // A line that wasn't indented ended it, and its callout.
  open_callouts: callouts.Nest = callouts.Nest.new(),
  open_containers: containers.Stack = containers.Stack.new(),
  quote_depth: Int = 0,
  is_in_paragraph: Bool = false,
  is_in_script: Bool = false,  // MDX's imports and exports
  follows_blank_line: Bool = false,

  // This is the outermost list's, or none outside a list. Here any indent keeps a list going,
  // unlike in `open_containers`, so that an item's text isn't taken for indented code.
  list_quote_depth: Int? = none,
}

// A block's inline markup is read as soon as a line seems to end it. If that finds an aside that's
// still open, the line was only part of the aside, and the block goes on after the closer.
fn Page.mark_blocks(edit self) {
  var from = front_matter_size(@text, @format), context = Context {}
  @mark(0, from, :boundary)

  var inline_end = from, has_opener = false
  while from < @text.size {
    to = @line_end(from)

    // Most blocks have no opener, and needn't pay for a copy at each line.
    before: Context? = if has_opener { copy context } else { none }
    ends_block = @mark_line(from, to, edit context)
    if ends_block and @mark_inline(edit inline_end, from) == :in_aside {
      context = before else panic("an aside has an opener")
      from = @line_end(inline_end)
      @mark(inline_end, from, :prose)
    } else {
      if ends_block { has_opener = false }
      has_opener = has_opener or any at in from..to { @opener_at(at) is not none }
      from = to
    }
  }

  _ = @mark_inline(edit inline_end, from)
}

fn Page.line_start(self, at: Int) -> Int {
  if @bytes[..at].find_last('\n') is some(line_break) { line_break + 1 } else { 0 }
}

fn Page.line_end(self, at: Int) -> Int {
  if @bytes[at..].find('\n') is some(size) { at + size + 1 } else { @bytes.size }
}

// After "---", front matter begins with a setting. Otherwise that's just a rule across the page.
fn front_matter_size(text: Str, format: Format) -> Int {
  lines = text.split_inclusive('\n')
  [first, second, ..] = lines else return 0
  marks = first.trim_end()
  opens = (marks == "---" and second.has(':')) or (marks == "+++" and format != :plain)
  if not opens { return 0 }
  last = lines[1..].find_where(line => line.trim_end() == marks) else return 0
  lines[..last + 2].sum(line => line.size)
}

// Returns true unless the line goes on with a paragraph.
fn Page.mark_line(edit self, from: Int, to: Int, edit context: Context) -> Bool {
  line = Line.of(@text[from..to], @format)
  if not context.is_in_paragraph { context.end_quoted_list(line) }

  // A fence that's left open inside something mustn't hide the rest of the page.
  ends_callout = not line.is_blank() and context.open_callouts.end_at(line.margin)
  if ends_callout { context.cut_fence_short() } else { context.follow_fence(line) }
  context.follow_component(line)
  is_code = context.closes_cut_fence(line) or context.read_code(line, @format)
  context.follows_blank_line = line.is_blank()

  if is_code or line.has_no_prose() {
    @mark(from, to, :boundary)
    if context.fence is none {
      _ = context.open_containers.leave(line.lead, line.is_blank())
    }

    context.is_in_paragraph = false
    return true
  }

  // The line may have no margin, so the break before it is a boundary too.
  starts_block = ends_callout or not context.continues_paragraph(line)
  if starts_block and from > 0 { @roles[from - 1] = :boundary }
  lead_end = from + line.lead.size
  @mark(from, lead_end, if starts_block { :boundary } else { :invisible })

  if line.is_heading() { @roles[lead_end] = :boundary }
  if line.callout is some(opener) { @mark(from, lead_end + opener.size, :boundary) }
  is_title = line.is_heading() or line.callout?.style.has_title == true
  if is_title and line.text.ends_with("\n") { @roles[to - 1] = :boundary }

  if starts_block { _ = context.start_block(line) }
  context.quote_depth = line.quote_depth()
  context.is_in_paragraph = not line.is_heading()
  starts_block
}

fn Context.continues_paragraph(self, line: Line) -> Bool {
  @is_in_paragraph
    and line.marker_size == 0
    and not line.is_heading()
    and line.callout is none
    and line.quote_depth() <= @quote_depth
}

// Returns how far the block is indented in its container.
fn Context.start_block(edit self, line: Line) -> Int {
  if not line.text.bytes[0].is_space() { @list_quote_depth = none }

  // A list in an indented callout isn't recorded, or it would outlast the callout.
  if line.marker_size > 0 and @open_callouts.is_empty() {
    depth = line.margin.count(">")
    @list_quote_depth = min(@list_quote_depth else depth, depth)
  }

  if line.callout?.style == :indented { @open_callouts.open(line.lead) }
  @open_containers.enter(line.lead)
}

fn Context.end_quoted_list(edit self, line: Line) {
  if @list_quote_depth is some(depth) and line.quote_depth() < depth { @list_quote_depth = none }
}

fn Context.allows_indented_code(self) -> Bool {
  not @is_in_paragraph and @list_quote_depth is none and @open_callouts.is_empty()
}

// With no blank line first, the line that ends a callout may be code whose author didn't indent it.
fn Context.cut_fence_short(edit self) {
  @cut_fence = if @follows_blank_line { none } else { @fence }
  @fence = none
}

// Such code's closing marks mustn't open another fence. They aren't looked for past any other
// marks.
fn Context.closes_cut_fence(edit self, line: Line) -> Bool {
  fence = @cut_fence else return false
  closes = line.body == fence.marks and line.marker_size == 0 and not @follows_blank_line
  if not line.fence_marks().is_empty() or line.marker_size > 0 or line.callout is not none {
    @cut_fence = none
  }

  closes
}

// Ends an open fence if the line has left the quotation or the list item that it's in.
fn Context.follow_fence(edit self, line: Line) {
  edit fence = @fence else return
  if @open_containers.holds(line.lead, line.is_blank()) { return }
  if @follows_blank_line or line.marker_size > 0 or line.quote_depth() < fence.quote_depth {
    @fence = none
    return
  }

  // This is code whose author didn't indent it. Its closing marks mustn't open another fence.
  fence.indent += @open_containers.leave(line.lead, is_blank: false)
}

// Ends an open fence at the closing tag of the component that it's in. That's the first line that's
// less indented, so if some code has been, a tag can't be told from more of it.
fn Context.follow_component(edit self, line: Line) {
  edit fence = @fence else return
  if not fence.is_in_component or fence.has_outdented_code or line.is_blank() { return }
  if @open_containers.indent_of(line.lead) is some(indent) and indent < fence.indent {
    if line.body.starts_with("</") { @fence = none } else { fence.has_outdented_code = true }
  }
}

// Returns true if the line is code, or opens or closes a fence.
fn Context.read_code(edit self, line: Line, format: Format) -> Bool {
  if @fence is some(fence) {
    if @closes(fence, line) { @fence = none }
    return true
  }

  if format == :mdx and @read_script(line) { return true }
  if format == :markdown and line.is_indented() and @allows_indented_code() { return true }

  opens = line.opens_fence(format)
  if opens {
    marks = line.fence_marks()
    indent = @start_block(line)
    is_in_component = format == :mdx and indent > 0
    @fence = Fence { marks, indent, quote_depth: line.quote_depth(), is_in_component }
  }

  opens
}

// Returns true if the line is in a block of imports or exports.
fn Context.read_script(edit self, line: Line) -> Bool {
  // Here a lone ">" ends a tag, and isn't a quotation's blank line.
  if line.text.is_blank() {
    @is_in_script = false
  } else if not @is_in_paragraph
      and ["import ", "export "].any(word => line.text.starts_with(word)) {
    @is_in_script = true
  }

  @is_in_script
}

// A line that a quotation or a list would begin is code. So is one that's indented by four more,
// except in a component.
fn Context.closes(self, fence: Fence, line: Line) -> Bool {
  margin = if fence.indent < 4 { 0 } else { fence.indent }
  line.could_close(fence.marks)
    and @open_containers.indent_of(line.lead) is some(indent)
    and (indent < margin + 4 or fence.is_in_component)
}
