// Reads a document as a list of words. Each word knows where it is, how it's joined to the one
// before, and whether it starts a sentence.
import unicode
import ./english
import ./lines { Format }
import ./markup

// Lines and columns count from 1, and columns count characters.
pub data Place { document: Int, line: Int, column: Int }

// What separates a word from the one before it. `text` is how a report writes that. The long form
// of an abbreviation may have a comma or a plural's apostrophe, which no other phrase may.
pub table Joint | text: Str | is_in_phrase: Bool | is_in_long_form: Bool {
  space         | " "       | true               | true
  hyphen        | "-"       | true               | true
  slash         | "/"       | true               | true
  comma         | ", "      | false              | true
  apostrophe    | "' "      | false              | true
  bracket       | " ("      | false              | false
  stop          | " "       | false              | false
}

// How the block around a word is capitalized: Like this, Like This or LIKE THIS.
pub type Casing = sentence | title | capitals

pub data Word {
  text: Text,
  place: Place,
  joint: Joint,
  starts_sentence: Bool,
  casing: Casing = :sentence,
  closes_bracket: Bool = false,
}

// Writes words on one line, with their hyphens and slashes.
pub fn phrase_text(words: [Word]) -> Text {
  var text = ""
  for at, word in words {
    if at > 0 { text.add(word.joint.text) }
    text.add(word.text)
  }

  text
}

// Returns each longest stretch of two or more words in which all but the first continue it.
pub fn runs(words: [Word], continues: fn(Int) -> Bool) -> List<(Int, Int)> {
  var found = List<(Int, Int)>(), from = 0
  for at in 1..=words.size {
    if at < words.size and continues(at) { continue }
    if at - from > 1 { found.push((from, at)) }
    from = at
  }

  found
}

// `gap` is all that was read since the last word, and is none at the start of a block. A block is a
// paragraph or the like, which no phrase or sentence can leave.
type Reader {
  words: List<Word> = [],
  gap: Text? = none,
  block_start: Size = 0,
  is_sentence_next: Bool = false,
}

pub fn read_words(text: Str, document: Int = 0, format: Format = :markdown) -> List<Word> {
  var reader = Reader {}
  for index, line in markup.mask(text.trim_prefix("\u{feff}"), format).lines() {
    reader.read_line(line.char_list(), document, index + 1)
  }

  reader.end_block()
  reader.words
}

fn Reader.read_line(edit self, chars: [Char], document: Int, line: Int) {
  var at = 0
  while at < chars.size {
    if @starts_word(chars, at) {
      end = word_end(chars, at)
      @add_word(normalized(chars[at..end]), Place { document, line, column: at + 1 })
      at = end
    } else {
      @add_to_gap(chars[at])
      at += 1
    }
  }

  @add_to_gap('\n')
  is_bold_first_line =
    chars.last() == markup.bold_line_end and @words.get(@block_start)?.place.line == line
  if is_bold_first_line or chars.last() == markup.picture_line_end { @is_sentence_next = true }
}

fn Reader.add_to_gap(edit self, c: Char) {
  if c == markup.boundary { return @end_block() }
  edit gap = @gap else return
  match c {
    _ if c == markup.invisible or c == markup.bold_line_end or c == markup.picture_line_end => {}
    '\n' if gap.ends_with("\\") => {
      // Markdown has two ways to write a hard break, and a gap has just this one.
      _ = gap.pop()
      gap.add("  \n")
    }
    '\n' => gap.push('\n')
    '\u{2010}' | '\u{2011}' => gap.push('-')
    else => gap.push_char(if c.is_space() { ' ' } else { c })
  }
}

fn Reader.add_word(edit self, take text: Text, place: Place) {
  var word = Word { text, place, joint: :stop, starts_sentence: true }
  if @gap is some(gap) and @words.last() is some(previous) {
    word.joint = joint_of(gap)
    word.starts_sentence = @is_sentence_next
      or opens_sentence(gap)
      or (previous.starts_sentence and is_label(previous.text, gap))
      or (gap.starts_with(")") and @follows_item_letter())
  }

  @close_gap()
  if @follows_title_line(word) {
    @end_block()
    word.starts_sentence = true
  }

  @words.push(word)
  @gap = ""
  @is_sentence_next = false
}

// The last word begins its line, and could mark a list's item, as "b" or "iv" could.
fn Reader.follows_item_letter(self) -> Bool {
  [.., before, last] = @words[..] else return false
  before.place.line < last.place.line
    and (last.text.char_count() == 1 or last.text.trim_chars(roman_numerals).is_empty())
}

const roman_numerals = ascii_set("ivxIVX")

// Plain text may have a heading with no blank line under it. The word keeps its joint, in case this
// is just a name that was wrapped.
fn Reader.follows_title_line(self, word: Word) -> Bool {
  block = @words[@block_start..]
  last = block.last() else return false
  block[0].place.line == last.place.line < word.place.line
    and word.joint != :hyphen
    and has_capital(word.text.first_chars(1))
    and not english.is_common(last.text)
    and casing_of(block, @gap else "") != :sentence
}

fn Reader.close_gap(edit self) {
  gap = @gap else return
  @words[@words.size - 1].closes_bracket = without_quotes(gap).starts_with(")")
}

fn without_quotes(gap: Str) -> Str {
  unicode.trim_where(gap, c => c.is_space() or c is '"' | '\'' | '“' | '”' | '‘' | '’')
}

fn Reader.end_block(edit self) {
  @close_gap()
  casing = casing_of(@words[@block_start..], @gap else return)
  for edit word in @words[@block_start..] { word.casing = casing }
  @block_start = @words.size
  @gap = none
}

// Titles are told by their look, so that plain text, table headings and contents pages have them
// too.
fn casing_of(block: [Word], last_gap: Str) -> Casing {
  if not any_lower_case(block) { return :capitals }
  is_title = not last_gap.has('.')
    and (has_capital(block[0].text) or not has_letter(block[0].text))
    and block.all(word => fits_title(word))

  if is_title { :title } else { :sentence }
}

fn fits_title(word: Word) -> Bool {
  has_capital(word.text)
    or not has_letter(word.text)
    or word.joint == :hyphen
    or english.is_minor(word.text)
}

fn joint_of(gap: Str) -> Joint {
  is_attached = not gap.starts_with(" ") and not gap.starts_with("\n")
  is_tight = is_attached and (gap.size == 1 or gap.has('\n'))
  match gap.trim() {
    "" if not gap.is_empty() => :space
    "-" if is_tight => :hyphen
    "/" if is_tight => :slash
    "," => :comma
    "'" | "’" if is_attached and gap.trim_end() != gap => :apostrophe
    _ if without_quotes(gap) == "(" => :bracket
    else => :stop
  }
}

// This leans toward yes. A wrong yes only hides one capital, but a wrong no invents a variant.
fn opens_sentence(gap: Str) -> Bool {
  is_dash = gap.contains("--") or gap.contains(" -") or gap.contains("\n-")
  is_hard_break = gap.contains("  \n")
  is_dash
    or is_hard_break
    or ends_with_bullet(gap)
    or gap.has('}')
    or gap.chars.any(c => c is '.' | '!' | '?' | ':' | '…' | '—' | '–' | '•' | '¿' | '¡')
    or gap.chars.any(c => c is '。' | '！' | '？' | '：')
    or ["\"", "'", "“", "‘", "„", "‚", "«", "« ", "‹", "("].any(opener => gap.ends_with(opener))
}

// Markdown has no name for a bullet such as ◦ or ✅, so any mark beyond ASCII may be one.
fn ends_with_bullet(gap: Str) -> Bool {
  (_, some(margin)) = gap.cut_last('\n') else return false
  margin.ends_with(" ") and margin.chars.any(c => Int(c) >= 0x80 and c != markup.opaque)
}

// A label, such as the number in "2.1 Setup" or the letter in "b) Setup", comes before the word
// that really starts the sentence.
fn is_label(text: Str, gap_after: Str) -> Bool {
  not has_letter(text) or gap_after.starts_with(")")
}

pub fn has_letter(text: Str) -> Bool { text.chars.any(c => unicode.is_letter(c)) }

pub fn has_capital(text: Str) -> Bool { text.chars.any(c => unicode.is_upper(c)) }

pub fn has_lower_case(text: Str) -> Bool { text.chars.any(c => unicode.is_lower(c)) }

pub fn any_lower_case(words: [Word]) -> Bool { words.any(word => has_lower_case(word.text)) }

fn is_alphanumeric(c: Char) -> Bool { unicode.is_letter(c) or unicode.is_digit(c) }

fn is_alphanumeric_at(chars: [Char], at: Int) -> Bool {
  chars.get(at) is some(c) and is_alphanumeric(c)
}

// A word may start with a dot, as .NET does, and "&" is a word.
fn Reader.starts_word(self, chars: [Char], at: Int) -> Bool {
  is_after_space = @gap is none or @gap?.bytes.last() is some(' ' | '\n' | '(')
  match chars[at] {
    '.' => is_after_space and is_alphanumeric_at(chars, at + 1)
    '&' => true
    else => is_alphanumeric(chars[at])
  }
}

// Keeps don't, Node.js, snake_case, R&D, C++ and C# whole.
fn word_end(chars: [Char], start: Int) -> Int {
  var at = start + 1
  while chars.get(at) is some(c) {
    is_inside = match c {
      '\'' | '’' | '.' | '_' | '&' | '\u{ad}' => is_alphanumeric_at(chars, at + 1)
      '+' | '#' => not is_alphanumeric_at(chars, at + 1)
      else => is_alphanumeric(c) or is_accent(c)
    }

    if not is_inside { break }
    at += 1
  }

  at
}

fn is_accent(c: Char) -> Bool { unicode.category(c) is :nonspacing_mark | :spacing_mark }

// Removes the differences that a reader can't see: soft hyphens, the two kinds of apostrophe, and
// the two ways to encode an accent.
fn normalized(chars: [Char]) -> Text {
  var text = ""
  for c in chars {
    if c != '\u{ad}' {
      text.push_char(if c == '’' { '\'' } else { c })
    }
  }

  if text.bytes.is_ascii() { text } else { unicode.nfc(text) }
}
