// Follows what each line of a page is inside: quotations, list items and indented callouts.
import ./callouts
import ./containers
import ./lines { Line }

pub type Nesting {
  open_containers: containers.Stack = containers.Stack.new(),
  open_callouts: callouts.Nest = callouts.Nest.new(),

  // This is the outermost list's, or none outside a list. Here any indent keeps a list going,
  // unlike in `open_containers`, so that an item's text isn't taken for indented code.
  list_quote_depth: Int? = none,
}

// How much of the nesting a line stays inside.
pub type Position {
  container_depth: Int,
  callout_depth: Int,
  is_in_list: Bool,
  pub readonly leaves_container: Bool,
  pub readonly ends_callout: Bool,

  // How far it's indented in the innermost container that it stays in, or none if it opens another.
  pub readonly indent: Int?,
}

pub fn Nesting.new() -> Nesting { Nesting {} }

// A paragraph may go on without its quotation's marks, so they can't end a list there.
pub fn Nesting.position_of(self, line: Line, follows_paragraph: Bool) -> Position {
  (container_depth, indent) = @open_containers.locate(line.lead, line.is_blank())
  callout_depth = if line.is_blank() {
    @open_callouts.depth()
  } else {
    @open_callouts.depth_at(line.margin)
  }

  Position {
    container_depth,
    callout_depth,
    is_in_list: @list_quote_depth is some(depth)
      and (follows_paragraph or line.quote_depth() >= depth),
    leaves_container: container_depth < @open_containers.depth(),
    ends_callout: callout_depth < @open_callouts.depth(),
    indent,
  }
}

pub fn Position.allows_indented_code(self) -> Bool { not @is_in_list and @callout_depth == 0 }

// Returns how far the containers that a line leaves had indented their text.
pub fn Nesting.width_left(self, position: Position) -> Int {
  @open_containers.width_from(position.container_depth)
}

// Ends whatever the line at `position` isn't inside.
pub fn Nesting.leave(edit self, position: Position) {
  @open_containers.truncate(position.container_depth)
  @open_callouts.truncate(position.callout_depth)
  if not position.is_in_list { @list_quote_depth = none }
}

// Opens whatever a block's first line begins, and returns how far it's indented in its container.
pub fn Nesting.enter(edit self, line: Line) -> Int {
  if not line.text.bytes[0].is_space() { @list_quote_depth = none }

  // A list in an indented callout isn't recorded, or it would outlast the callout.
  if line.marker_size > 0 and @open_callouts.depth() == 0 {
    depth = line.margin.count(">")
    @list_quote_depth = min(@list_quote_depth else depth, depth)
  }

  if line.callout?.style == :indented { @open_callouts.open(line.lead) }
  @open_containers.enter(line.lead)
}
