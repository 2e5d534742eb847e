// A phrase's key is what's left without its spaces, hyphens and capitals, so variants share a key.
import unicode
import ./endings { Ending }
import ./prose { Word }

pub fn key_of(words: [Word]) -> Text {
  var key = ""
  for at, word in words {
    if at > 0 { key.add(link(words[at - 1], word)) }
    key.add(unicode.fold_simple(word.text))
  }

  key
}

// Returns the phrase's key, and then each that it could have without an ending.
pub fn variants(words: [Word]) -> List<Text> {
  key = key_of(words)
  last_word = words[words.size - 1].text
  [key] + Ending.all.filter_map(ending => ending.base_of_joined(key, last_word))
}

// What a key has between two words. Numbers stay apart, since "1-2" isn't a way to write "12".
pub fn link(left: Word, right: Word) -> Str {
  if right.joint == :slash { return "/" }
  is_between_digits =
    left.text.bytes.last() is some('0'..='9') and right.text.get(0) is some('0'..='9')
  if is_between_digits { "-" } else { "" }
}

// A trie, which has a number for each key. A phrase can be looked up a word at a time, and given up
// as soon as no key begins that way.
pub type Index { edges: Map<(Size, Char), Size>, nodes: List<Size?> }

// How far a lookup has got.
pub data Cursor { node: Size = 0, letters: Size = 0 }

pub fn Index.new() -> Index { Index { edges: Map(), nodes: [none] } }

// Returns the key's number, which is `next` if the key is new.
pub fn Index.add(edit self, key: Str, next: Size) -> Size {
  var node: Size = 0
  for c in key.chars {
    node = @edges.get_or_insert((node, c), @nodes.size)
    if node == @nodes.size { @nodes.push(none) }
  }

  if @nodes[node] is some(number) { return number }
  @nodes[node] = next
  next
}

// Ignores the case of `text`.
pub fn Index.advance(self, from: Cursor, text: Str) -> Cursor? {
  var cursor = from
  for c in text.chars {
    cursor.node = try @edges.get((cursor.node, unicode.fold_char(c)))
    cursor.letters += 1
  }

  cursor
}

// Returns the number of the key that `text` completes.
pub fn Index.number_after(self, cursor: Cursor, text: Str) -> Size? {
  @nodes[(try @advance(cursor, text)).node]
}
