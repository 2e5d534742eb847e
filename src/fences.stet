// Follows fenced code. A fence that's left open mustn't hide the rest of the page, so it also ends
// with the quotation, list item, callout or component that it's in.
import ./lines { Format, Line }
import ./nesting { Nesting, Position }

// The run of marks that opened a code block. Each line's state shares it.
type Marks = Frozen<Text>

// `indent` is how far it's indented in its container.
pub type Fence {
  marks: Marks,
  indent: Int,
  quote_depth: Int,
  is_in_component: Bool,  // It's indented in MDX.
  has_outdented_code: Bool = false,
}

// A fence is cut short if its callout ends with no blank line first. That may be at code whose
// author didn't indent it, so its closing marks may still come.
pub type State = outside | inside(Fence) | cut_short(marks: Marks)

// `is_fenced` is true for a line of fenced code, and for its closing marks.
pub data Step { is_fenced: Bool, next: State }

pub fn opened_by(line: Line, indent: Int, format: Format) -> State {
  :inside(Fence {
    marks: Frozen.of(copy line.fence_marks()),
    indent,
    quote_depth: line.quote_depth(),
    is_in_component: format == :mdx and indent > 0,
  })
}

// Follows a fence that's already open through one more line.
pub fn State.step(
  self,
  line: Line,
  position: Position,
  around: Nesting,
  follows_blank_line: Bool,
) -> Step {
  match self {
    :inside(fence) if not position.ends_callout => {
      kept = fence.kept_open(line, position, around, follows_blank_line)
        else return Step { is_fenced: false, next: :outside }
      Step {
        is_fenced: true,
        next: if kept.closes_at(line, position) { :outside } else { :inside(kept) },
      }
    }
    :inside(fence) if not follows_blank_line => after_cut(fence.marks, line, follows_blank_line)
    :cut_short(marks) if not position.ends_callout => after_cut(marks, line, follows_blank_line)
    else => Step { is_fenced: false, next: :outside }
  }
}

// Returns none if the line has left the quotation, list item or component that the fence is in.
fn Fence.kept_open(
  self,
  line: Line,
  position: Position,
  around: Nesting,
  follows_blank_line: Bool,
) -> Fence? {
  var fence = self
  if position.leaves_container {
    if follows_blank_line or line.marker_size > 0 or line.quote_depth() < @quote_depth {
      return none
    }

    // This is code whose author didn't indent it. Its closing marks mustn't open another fence.
    fence.indent += around.width_left(position)
  }

  // A component's closing tag is its first line that's less indented. So if some code has been, a
  // tag can't be told from more of it.
  is_outdented = not line.is_blank() and position.indent is some(indent) and indent < fence.indent
  if @is_in_component and is_outdented and not @has_outdented_code {
    if line.body.starts_with("</") { return none }
    fence.has_outdented_code = true
  }

  fence
}

// A line that a quotation or a list would begin is code. So is one that's indented by four more,
// except in a component.
fn Fence.closes_at(self, line: Line, position: Position) -> Bool {
  margin = if @indent < 4 { 0 } else { @indent }
  line.could_close(@marks)
    and position.indent is some(indent)
    and (indent < margin + 4 or @is_in_component)
}

// The closing marks of a fence that was cut short mustn't open another. They aren't looked for past
// any other marks.
fn after_cut(marks: Marks, line: Line, follows_blank_line: Bool) -> Step {
  has_marks = not line.fence_marks().is_empty() or line.marker_size > 0 or line.callout is not none
  Step {
    is_fenced: line.body == marks[..] and line.marker_size == 0 and not follows_blank_line,
    next: if has_marks { :outside } else { :cut_short(marks) },
  }
}

// The next two functions look ahead, at text whose nesting isn't known yet. So unlike `State`, they
// go by the marks alone.

// Returns the marks of a fence that opens in `text`, and is still open at its end.
pub fn left_open(text: Str, format: Format) -> Text? {
  var open: Text? = none
  for source in text.split('\n') {
    line = Line.of(source, format)
    if open is some(marks) {
      if line.could_close(marks) { open = none }
    } else if line.opens_fence(format) {
      open = copy line.fence_marks()
    }
  }

  open
}

// Returns true if the first marks in `text` close such a fence. After a blank line, they're more
// likely to open another.
pub fn is_closed_next(marks: Str, text: Str, format: Format) -> Bool {
  var follows_blank_line = false
  for source in text.split('\n') {
    line = Line.of(source, format)
    if line.opens_fence(format) { return line.could_close(marks) and not follows_blank_line }
    follows_blank_line = line.is_blank()
  }

  false
}
