// The markup inside a block: code, links, emphasis, HTML and addresses.
part of markup

type Stop = in_aside | outside_asides

// Marks the markup that starts from `at` until `until`, and leaves `at` after it.
fn Page.mark_inline(edit self, edit at: Int, until: Int) -> Stop {
  while at < until {
    if @roles[at] != :prose {
      at += 1
    } else if @aside_at(at) is some((to, role)) {
      @mark(at, to, role)
      at = to
      if to > until { return :in_aside }
    } else if @markup_at(at) is some((to, role)) {
      @mark(at, to, role)
      at = to
    } else if @is_escape(at) {
      @roles[at] = :invisible
      at += 2
    } else {
      at += 1
    }
  }

  :outside_asides
}

const punctuation = ascii_set_where(c => c is '!'..='~' and not c.is_letter() and not c.is_digit())

// A backslash makes the mark after it an ordinary character.
fn Page.is_escape(self, at: Int) -> Bool {
  @bytes[at] == '\\' and @bytes.get(at + 1) is some(next) and punctuation.has(next)
}

// This comes after the other inline markup, so that a ** in code isn't taken for bold.
fn Page.mark_line_ends(edit self) {
  var from = 0
  for line in @text.split_inclusive('\n') {
    break_at = from + line.trim_suffix("\n").trim_suffix("\r").size
    to = from + line.size
    if @roles[to - 1] == :prose and @has_only_pictures(from, break_at) {
      @mark(break_at, to, :picture_line_end)
    } else if @roles[to - 1] == :prose and @is_all_bold(from, break_at) {
      @mark(break_at, to, :bold_line_end)
    }

    from = to
  }
}

fn Page.has_only_pictures(self, from: Int, to: Int) -> Bool {
  var depth = 0, has_picture = false  // `depth` counts the brackets that are open in a picture.
  for at in from..to {
    match (@roles[at], @bytes[at]) {
      (:picture_start, '[') => {
        depth += 1
        has_picture = true
      }
      (:invisible, '[') if depth > 0 => depth += 1
      (:invisible, ']') if depth > 0 => depth -= 1
      else => if depth == 0 and @is_visible(at) { return false }
    }
  }

  has_picture and depth == 0
}

fn Page.is_visible(self, at: Int) -> Bool {
  @roles[at] is :prose | :opaque | :dash and not @bytes[at].is_space()
}

table Bold    | opener: Str | closer: Str {
  stars       | "**"        | "**"
  underscores | "__"        | "__"
  b           | "<b>"       | "</b>"
  strong      | "<strong>"  | "</strong>"
}

// Bold that isn't closed by `to` doesn't count, since that's a sentence that was wrapped.
fn Page.is_all_bold(self, from: Int, to: Int) -> Bool {
  var at = from, has_bold = false
  while at < to {
    if Bold.all.first_where(kind => @has_marks(at, kind.opener)) is some(bold) {
      at = @end_of_marks(at + bold.opener.size, to, bold.closer) else return false
      has_bold = true
    } else if @is_visible(at) {
      return false
    } else {
      at += 1
    }
  }

  has_bold
}

fn Page.has_marks(self, at: Int, marks: Str) -> Bool {
  @roles[at] == :invisible and @bytes[at..].starts_with(marks)
}

fn Page.end_of_marks(self, from: Int, to: Int, marks: Str) -> Int? {
  for at in from..to {
    if @has_marks(at, marks) { return at + marks.size }
  }

  none
}

// If markup starts here, returns where it ends and how to read it.
fn Page.markup_at(self, at: Int) -> (Int, Role)? {
  if @address_end(at) is some(to) { return (to, :opaque) }
  rest = @bytes[at..]
  match rest[0] {
    '`' => @code_span(at)
    '<' => @tag_at(at)
    '&' => {
      size = rest.skip(1, entity_name) + 1
      if size == 2 or rest.get(size - 1) != ';' { return none }
      (at + size, entity_role(rest[1..size - 1]))
    }
    ']' => (at + 1 + link_target_size(rest[1..]), :invisible)
    '[' if footnote_size(rest) is some(size) => (at + size, :opaque)
    '!' if rest.starts_with("![") and footnote_size(rest[1..]) is none => (at + 2, :picture_start)
    '|' => (at + 1, :boundary)
    '_'
      if at > 0
        and is_word_byte(@bytes[at - 1])
        and rest.get(1) is some(next)
        and is_word_byte(next) => none
    '_' | '*' | '~' | '[' => (at + 1, :invisible)
    else => none
  }
}

const entity_name = ascii_set_where(c => c.is_letter() or c.is_digit() or c == '#')
const tag_name = ascii_set_where(c => c.is_letter() or c.is_digit())
const backticks = ascii_set("`")

fn is_word_byte(byte: u8) -> Bool { byte.is_letter() or byte.is_digit() or byte >= 0x80 }

fn entity_role(name: [u8]) -> Role {
  match name.utf8() else "" {
    "nbsp" => :space
    "mdash" | "ndash" | "hellip" | "bull" | "quot" | "ldquo" | "lsquo" | "laquo" => :dash
    else => :opaque
  }
}

const label_edges = ascii_set(" \t\r\n[]")

// Measures a footnote's label, such as "[^1]" or "[^note]", if one starts here.
fn footnote_size(rest: [u8]) -> Int? {
  label = try rest.strip_prefix("[^")
  size = try label.find_in(label_edges)
  if label[size] == ']' { size + 3 } else { none }
}

// A span ends at an equally long run of backticks in the same block. Without one, it's just marks.
fn Page.code_span(self, from: Int) -> (Int, Role) {
  opened = @bytes.skip(from, backticks)
  var at = opened
  while at < @bytes.size and @roles[at] != :boundary {
    end = @bytes.skip(at, backticks)
    if end - at == opened - from { return (end, :opaque) }
    at = max(end, at + 1)
  }

  (opened, :invisible)
}

// Measures the "(url)" or "[label]" that follows a link's text, or returns 0.
fn link_target_size(rest: [u8]) -> Int {
  var depth = 0
  for at, byte in rest {
    match byte {
      '(' if rest[0] == '(' => depth += 1
      ')' if depth == 1 => return at + 1
      ')' if depth > 1 => depth -= 1
      '[' if at == 0 => {}
      ']' if rest[0] == '[' => return at + 1
      ')' | '[' | ']' | '\n' => return 0
      else => if at == 0 { return 0 }
    }
  }

  0
}

const angle_brackets = ascii_set("<>")

// If a tag starts here, returns where it ends and how to read it.
fn Page.tag_at(self, at: Int) -> (Int, Role)? {
  rest = @bytes[at..]
  name_from = if rest.starts_with("</") { 2 } else { 1 }
  if not (try rest.get(name_from)).is_letter() { return none }
  to = (try @next_angle_bracket(at)) + 1

  tag = @bytes[at..to]
  follows_word = at > 0 and is_word_byte(@bytes[at - 1])
  if not tag.ends_with(">") or not is_tag(tag[name_from..tag.size - 1], follows_word) {
    return none
  }

  name = tag[name_from..tag.skip(name_from, tag_name)].utf8_lossy().lower_ascii()
  match name {
    "code" => (to, :opaque)
    "a" | "abbr" | "b" | "em" | "i" | "span" | "strong" | "u" => (to, :invisible)
    else => (to, :boundary)
  }
}

const value_starts = ascii_set("=\{")
const name_characters = ascii_set_where(c => c.is_letter() or c.is_digit() or "-_:.@".has(c))

// Returns false if the brackets around `inside` are only signs, as in "if a<b, then c>d". A tag has
// just names before its first value, and hardly ever more than two if it's attached to a word.
fn is_tag(inside: [u8], follows_word: Bool) -> Bool {
  if inside.contains("\n\n") or inside.contains("\n\r\n") { return false }
  if inside.words().count() == 1 { return true }

  // The marks that are dropped begin a quoted line, or end an empty element.
  names = inside[..inside.find_in(value_starts) else inside.size].words()
    .map(word => word.trim_chars(ascii_set(">/")))
    .filter(name => not name.is_empty())
  names.all(name => is_html_name(name)) and not (follows_word and names.size > 2)
}

fn is_html_name(name: [u8]) -> Bool {
  name.skip(0, name_characters) == name.size
    and not name.starts_with("-")
    and not name.ends_with(".")
}

// A quotation's marks aren't brackets, and a tag can't leave a quoted paragraph. Elsewhere a tag's
// own ">" may begin a line.
fn Page.next_angle_bracket(self, after: Int) -> Int? {
  for at in after + 1..@bytes.size {
    if not angle_brackets.has(@bytes[at]) or @roles[at] == :invisible { continue }
    return if @roles[after..=at].has(:boundary) and @is_quoted(after) { none } else { at }
  }

  none
}

fn Page.is_quoted(self, at: Int) -> Bool {
  Line.of(@text[@line_start(at)..at], :plain).quote_depth() > 0
}

const token_edges = ascii_set(" \t\r\n<>()[]\"*`|")
const long_edges = ["\u{a0}", "—", "“", "”", "‘", "«", "»", "&nbsp;", "&mdash;"]
const trailing_punctuation = ascii_set(".,;:!?'_~")

// URLs, e-mail addresses, paths and options are spelled for a machine, whatever the house style is.
fn Page.address_end(self, at: Int) -> Int? {
  if not ends_with_edge(@bytes[..at]) and not @follows_mdx_comment(at) { return none }
  var end = at
  while not starts_with_edge(@bytes[end..]) and @opener_at(end) is none { end += 1 }
  while last_mark_size(@bytes[at..end]) is some(mark) { end -= mark }
  if not is_address(@bytes[at..end].trim_start_chars(ascii_set("'_"))) { return none }

  // A closing brace is left to excuse the next word's capital.
  if @bytes[end - 1] == '}' { end - 1 } else { end }
}

fn Page.follows_mdx_comment(self, at: Int) -> Bool {
  @bytes[at - 1] == '}' and @roles[at - 1] == :boundary
}

fn starts_with_edge(text: [u8]) -> Bool {
  first = text.first() else return true
  if first < 0x80 and first != '&' { return token_edges.has(first) }
  long_edges.any(edge => text.starts_with(edge))
}

fn ends_with_edge(text: [u8]) -> Bool {
  last = text.last() else return true
  if last < 0x80 and last != ';' { return token_edges.has(last) }
  long_edges.any(edge => text.ends_with(edge))
}

// An address mustn't swallow its sentence's full stop, even if a quote or emphasis closes after it.
fn last_mark_size(token: [u8]) -> Int? {
  last = try token.last()
  if last < 0x80 {
    return if trailing_punctuation.has(last) { 1 } else { none }
  }

  ["’", "…"].first_where(mark => token.ends_with(mark))?.size
}

fn is_address(token: [u8]) -> Bool {
  has_address_start = ["www.", "/", "./", "../", "~/", "--"].any(start => {
    token.starts_with(start) and token.size > start.size and token[start.size] != '-'
  })

  has_address_start
    or token.contains("://")
    or token.has('@')
    or token is [_, ':', '\\', ..]
    or is_file_path(token)
    or (token.cut('#') is (page, some(_)) and is_file_path(page))
    or is_web_page(token)
}

// "src/app.js" and "SIGN-IN.md" name files, but "and/or" and "Node.js" are prose.
fn is_file_path(token: [u8]) -> Bool {
  (name, some(extension)) = token.cut_last('.') else return false
  if token.has('/') { return not extension.has('/') and not name.ends_with(".") }
  ["md", "txt", "html", "pdf", "png", "json", "xml", "yaml", "yml"].any(
    known => extension == known.bytes
  )
}

// "example.com/help" is one, but "Node.js/Deno" is prose.
fn is_web_page(token: [u8]) -> Bool {
  (host, some(_)) = token.cut('/') else return false
  [".com", ".org", ".net", ".io"].any(domain => host.ends_with(domain))
}
