// Follows the quotations and list items that each line of a page is inside.
//
// A line's lead is its spaces, tabs, quotation marks and list markers, as in "> 1. ".

// `width` is how far an item's text is indented in the container around it.
type Container = quotation | item(width: Int)

// The outermost is first.
pub type Stack { open: List<Container> }

pub fn Stack.new() -> Stack { Stack { open: [] } }

pub fn Stack.depth(self) -> Int { @open.size }

// Returns how many containers the line goes on in, and how far it's indented in the last of those.
// The indent is none if the line has marks that would open another.
pub fn Stack.locate(self, lead: Str, is_blank: Bool) -> (Int, Int?) {
  if @open.is_empty() and lead.is_empty() { return (0, 0) }  // Most lines are like this.
  columns = to_tab_stops(lead)
  (depth, at) = @follow(columns, is_blank)
  (depth, if columns[at..].is_blank() { columns.size - at } else { none })
}

// Returns how far the containers after the first `depth` indent their text.
pub fn Stack.width_from(self, depth: Int) -> Int {
  @open[depth..].sum(container => if container is :item(width) { width } else { 0 })
}

pub fn Stack.truncate(edit self, depth: Int) { @open.truncate(depth) }

// Ends the containers that the line isn't in, opens any that it begins, and returns its indent in
// the innermost.
pub fn Stack.enter(edit self, lead: Str) -> Int {
  columns = to_tab_stops(lead)
  (depth, followed) = @follow(columns, is_blank: false)
  @open.truncate(depth)

  var at = followed
  loop {
    mark = columns.bytes.skip(at, " ")
    match columns.get(mark) {
      none | some('[') => return mark - at  // A task's checkbox is part of its text.
      some('>') => {
        @open.push(:quotation)
        at = after_quotation_mark(columns, mark)
      }
      else => {
        text = columns.bytes.skip(mark + columns[mark..].find_or_end(' '), " ")
        @open.push(:item(text - at))
        at = text
      }
    }
  }
}

// Returns how many containers the line goes on in, and the column where their margins end.
fn Stack.follow(self, columns: Str, is_blank: Bool) -> (Int, Int) {
  var at = 0
  for depth, container in @open {
    mark = columns.bytes.skip(at, " ")
    match container {
      :quotation if columns.get(mark) == '>' => at = after_quotation_mark(columns, mark)
      :item(width) if mark - at >= width => at += width
      :item(_) if is_blank and mark == columns.size => {}
      else => return (depth, at)
    }
  }

  (@open.size, at)
}

fn after_quotation_mark(columns: Str, mark: Int) -> Int {
  if columns.get(mark + 1) == ' ' { mark + 2 } else { mark + 1 }
}

// Markdown has a tab stop every four columns, so a space and a tab are as wide as a tab alone.
fn to_tab_stops(lead: Str) -> Text {
  if not lead.has('\t') { return lead }
  var columns = ""
  for c in lead.chars {
    if c == '\t' { columns.add(" ".repeat(4 - columns.size % 4)) } else { columns.push_char(c) }
  }

  columns
}
