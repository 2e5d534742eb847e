// Comments and the elements that hold code. These may run through any number of blocks, and nothing
// in them is Markdown.
part of markup

table Aside   | opener: Str | closer: Str | is_element: Bool | role: Role {
  comment     | "<!--"      | "-->"       | false            | :boundary
  mdx_comment | "\{/*"      | "*/}"       | false            | :boundary
  code        | "<code"     | "</code>"   | true             | :opaque
  pre         | "<pre"      | "</pre>"    | true             | :boundary
  script      | "<script"   | "</script>" | true             | :boundary
  style       | "<style"    | "</style>"  | true             | :boundary
}

fn Aside.opens(self, text: [u8]) -> Bool {
  starts_with_any_case(text, @opener)
    and not (@is_element and text.get(@opener.size) is some(next) and tag_name.has(next))
}

fn starts_with_any_case(text: [u8], start: Str) -> Bool {
  text.first_items(start.size).equals_no_case_ascii(start)
}

fn Page.opener_at(self, at: Int) -> Aside? {
  could_open = @bytes[at] == '<' or (@bytes[at] == '{' and @format == :mdx)
  if not could_open { return none }
  Aside.all.first_where(aside => aside.opens(@bytes[at..]))
}

// If an aside starts here, returns where it ends and how to read it. An opener with no closer of
// its own hides nothing, or prose that mentions <style> would go unread.
fn Page.aside_at(self, from: Int) -> (Int, Role)? {
  aside = try @opener_at(from)
  if aside.is_element and @tag_at(from) is none { return none }
  for at in from + 1..@bytes.size {
    if aside.opens(@bytes[at..]) { break }
    if starts_with_any_case(@bytes[at..], aside.closer) {
      to = at + aside.closer.size
      return if @is_only_mentioned(from, to) { none } else { (to, aside.role) }
    }
  }

  none
}

// A sentence may mention an opener, and a fenced example have its closer. If that were an aside,
// the example's closing marks would open a fence.
fn Page.is_only_mentioned(self, from: Int, to: Int) -> Bool {
  marks = fences.left_open(@text[from..to], @format) else return false
  @follows_prose(from) and fences.is_closed_next(marks, @lines_before_opener(to), @format)
}

// Returns the lines that begin after `from`, and before the next opener.
fn Page.lines_before_opener(self, from: Int) -> Str {
  var until = from
  while until < @bytes.size and @opener_at(until) is none { until += 1 }
  @text[@line_end(from - 1)..@line_end(until - 1)]
}

fn Page.follows_prose(self, at: Int) -> Bool {
  any before in @line_start(at)..at { @is_visible(before) }
}
