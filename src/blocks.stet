// Says what each line of a page is, given the lines before it. Reading a line changes nothing, so a
// caller can look at one and then decide not to advance past it.
import ./fences
import ./lines { Format, Line }
import ./nesting { Nesting, Position }

pub type Kind =
  | block_start   // prose that begins a paragraph, a heading or the like
  | continuation  // prose that goes on with a paragraph
  | fence_opening
  | script    // MDX's imports and exports
  | no_prose  // any other code, a blank line, a rule or a link's definition

// As much as the next line needs to know about a line.
type Previous = blank | paragraph(quote_depth: Int) | script | other

// What the lines so far mean for the next one.
pub type Context {
  format: Format,
  previous: Previous = :other,
  around: Nesting = Nesting.new(),
  fence: fences.State = :outside,
}

// What a line is, and all that `advance` needs to move past it.
pub type Reading { pub readonly kind: Kind, position: Position, fence: fences.State }

pub fn Context.new(format: Format) -> Context { Context { format } }

pub fn Context.read(self, line: Line) -> Reading {
  position = @around.position_of(line, follows_paragraph: @is_in_paragraph())
  step = @fence.step(line, position, @around, follows_blank_line: @previous == :blank)
  Reading { kind: @kind_of(line, position, step.is_fenced), position, fence: step.next }
}

// Code that has begun goes on whatever the line looks like, so that's asked first. Then comes code
// that begins here, and what's left may be prose.
fn Context.kind_of(self, line: Line, position: Position, is_fenced: Bool) -> Kind {
  // In a script, a lone ">" ends a tag, and isn't a quotation's blank line.
  if @previous == :script and not line.text.is_blank() { return :script }
  if is_fenced { return :no_prose }

  if @starts_script(line) { return :script }
  if @is_indented_code(line, position) { return :no_prose }
  if line.opens_fence(@format) { return :fence_opening }

  if line.has_no_prose() { return :no_prose }
  if @continues_paragraph(line, position) { :continuation } else { :block_start }
}

fn Context.is_in_paragraph(self) -> Bool { @previous is :paragraph(_) }

fn Context.starts_script(self, line: Line) -> Bool {
  @format == :mdx
    and not @is_in_paragraph()
    and ["import ", "export "].any(word => line.text.starts_with(word))
}

fn Context.is_indented_code(self, line: Line, position: Position) -> Bool {
  @format == :markdown
    and line.is_indented()
    and not @is_in_paragraph()
    and position.allows_indented_code()
}

fn Context.continues_paragraph(self, line: Line, position: Position) -> Bool {
  @previous is :paragraph(quote_depth)
    and line.quote_depth() <= quote_depth
    and not position.ends_callout
    and line.marker_size == 0
    and not line.is_heading()
    and line.callout is none
}

pub fn Context.advance(edit self, line: Line, take reading: Reading) {
  // A paragraph stays in its containers even if a line leaves out their margins.
  if reading.kind != :continuation { @around.leave(reading.position) }

  @fence = reading.fence
  match reading.kind {
    :block_start => _ = @around.enter(line)
    :fence_opening => @fence = fences.opened_by(line, @around.enter(line), @format)
    :continuation | :script | :no_prose => {}
  }

  @previous = match reading.kind {
    :block_start | :continuation if not line.is_heading() => :paragraph(line.quote_depth())
    :script => :script
    :no_prose if line.is_blank() => :blank
    else => :other
  }
}
