// Runs a few words together in every way, so that phrases overlap, and checks which are counted.
import ./glossary
import ./helpers/manuals
import ./lexicon { Lexicon }
import ./prose { Place }
import ./tally { Group }
import ./terms

// Two have the same length, so that phrases tie.
type Tree = oak | elm | pine | birch

// `joint` is how a report writes the gap, and is none if no phrase can cross it.
table Gap        | text: Str | joint: Str? {
  space          | " "       | " "
  hyphen         | "-"       | "-"
  wrapped        | "\n"      | " "
  wrapped_hyphen | "-\n"     | "-"
  hard_break     | "\\\n"    | " "
  comma          | ", "      | none
}

// One or two trees, closed up into a word.
data Piece { first: Tree, second: Tree?, gap_after: Gap }

fn Piece.word(self) -> Text { "{@first.name}{@second?.name else ""}" }

data Phrase { from: Int, to: Int, key: Text, spelling: Text }

fn all_phrases(pieces: [Piece]) -> List<Phrase> {
  var phrases = List<Phrase>()
  for from in 0..pieces.size {
    var key = "", spelling = ""
    for last in from..pieces.size {
      key.add(pieces[last].word())
      spelling.add(pieces[last].word())
      phrases.push(Phrase { from, to: last + 1, key, spelling })
      spelling.add(pieces[last].gap_after.joint else break)
    }
  }

  phrases
}

// A word is a term, and so is a hyphenated compound, but not a part of one.
fn is_written_term(phrase: Phrase, pieces: [Piece]) -> Bool {
  is_whole = pieces.get(phrase.from - 1)?.gap_after.joint != "-"
    and (phrase.to == pieces.size or pieces[phrase.to - 1].gap_after.joint != "-")
  phrase.to == phrase.from + 1 or (is_whole and not phrase.spelling.has(' '))
}

fn counted_phrases(pieces: [Piece], banned: [Text]) -> List<Phrase> {
  phrases = all_phrases(pieces)
  by_key = phrases.group_by(phrase => phrase.key)
  var open = phrases.filter(phrase => {
    banned.has(phrase.key)
      or (by_key[phrase.key].any(other => is_written_term(other, pieces))
        and by_key[phrase.key].any(other => other.spelling != phrase.spelling))
  })

  var counted = List<Phrase>()
  while open.min_by(phrase => (not banned.has(phrase.key), -phrase.key.size, phrase.from))
      is some(found) {
    best = copy found
    counted.push(best)
    open.retain(phrase => phrase.to <= best.from or best.to <= phrase.from)
  }

  counted.sorted_by(phrase => phrase.from)
}

data Line { count: Int, listed: List<Place> }

test "the longest phrase takes its words, however the lines are broken" (
  pieces: List<Piece>,
  bans: List<(Tree, Tree?, Tree?)>,
) {
  var text = "", places = List<Place>()
  for piece in pieces {
    last_line = text.cut_last('\n').1 else text
    places.push(Place { document: 0, line: text.count("\n") + 1, column: last_line.size + 1 })
    text.add("{piece.word()}{piece.gap_after.text}")
  }

  rules = bans.first_items(3).map(ban => "{ban.0.name} {ban.1?.name else ""} {ban.2?.name else ""}")
  banned = rules.map(rule => rule.replace(" ", ""))

  var expected = Map<Text, Line>()
  for key, uses in counted_phrases(pieces, banned).group_by(phrase => phrase.key) {
    by_spelling = uses.group_by(use => use.spelling)
    if by_spelling.size == 1 and not banned.has(key) { continue }
    for spelling, same in by_spelling {
      is_wrong = banned.has(key) or by_spelling.count((_, other) => other.size >= same.size) > 1
      listed = same.filter(_ => is_wrong).map(use => places[use.from])
      expected[spelling] = Line { count: same.size, listed }
    }
  }

  style = glossary.parse(rules.map(rule => "ban: {rule}\n").join(""))
  words = prose.read_words(text)
  rows = terms.find_groups(words, Lexicon.of(words, style)).flat_map(group => group.rows)
  expect rows.size == expected.size
  expect Map.of(rows, row => {
    (
      row.spellings.join(" or "),
      Line { count: row.count, listed: row.listed.map(use => use.place) },
    )
  }) == expected
}

// Adds up the rows by their spellings in small letters.
fn counts_without_capitals(group: Group) -> Map<Text, Int> {
  var counts = Map<Text, Int>()
  for row in group.rows {
    counts.get_or_insert(row.spellings[0].lower_ascii(), 0) += row.count
  }

  counts
}

test "ignoring case keeps each phrase's words, and each rival in spacing or hyphens" (
  pieces: List<(Piece, Bool)>,
) {
  var text = ""
  for (piece, has_capital) in pieces {
    text.add(if has_capital { manuals.capitalized(piece.word()) } else { piece.word() })
    text.add(piece.gap_after.text)
  }

  words = prose.read_words(text)
  lexicon = Lexicon.of(words, glossary.parse(""))
  before = terms.find_groups(words, lexicon).map(group => counts_without_capitals(group))
  after = terms.find_groups(words, lexicon, ignore_case: true)
  expect after.map(group => counts_without_capitals(group))
    == before.filter(counts => counts.size > 1)
  expect after.all(group => group.rows.size == counts_without_capitals(group).size)
}
