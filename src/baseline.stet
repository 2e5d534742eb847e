// The findings that have been accepted, and the file that holds them. NOTES.md gives its format.

pub type Kind = early | glossary | undefined | variant

// What a listed use is accepted by. It has no line or column, so it outlasts edits that move the
// use. Only an `undefined` one has no file.
pub data Key { kind: Kind, text: Text, file: Text? }

// Drops any leading "./". The second slash of ".//a.md" goes too, since "/a.md" is another file.
pub fn file_name(listed: Str) -> Str {
  var name = listed
  while name.strip_prefix("./") is some(rest) { name = rest.trim_start_chars("/") }
  name
}

// How many listed uses are accepted for each key.
pub type Baseline { pub readonly counts: Map<Key, Int> = Map() }
  claim every _, count in @counts { count >= 1 }

pub fn Baseline.count(self, key: Key) -> Int { @counts.get(key) else 0 }

pub data Invalid { line: Int, problem: Problem }

pub type Problem = malformed | count_below_one | repeats(other_line: Int)

pub fn Problem.message(self) -> Text {
  match self {
    :malformed => `expected COUNT early|glossary|variant "TEXT" FILE, or 1 undefined "TEXT"`
    :count_below_one => "the count is below 1"
    :repeats(other_line) => "line {other_line} has the same kind, text and file"
  }
}

pub fn parse(text: Str) -> Baseline {
  var baseline = Baseline {}, line_of = Map<Key, Int>()
  for index, written in text.lines() {
    if written.is_blank() { continue }
    line = index + 1
    (count, key) = parse_line(written) else fail Invalid { line, problem: :malformed }
    if count < 1 { fail Invalid { line, problem: :count_below_one } }
    if line_of.get(key) is some(other) { fail Invalid { line, problem: :repeats(other) } }
    line_of[key] = line
    baseline.counts[key] = count
  }

  baseline
}

// A listed text never has a quote. A file's name may have anything, so it isn't trimmed.
fn parse_line(line: Str) -> (Int, Key)? {
  if line.has('\r') { return none }  // It could be taken for a line's end when it's written back.
  (digits, some(after_count)) = line.cut(' ') else return none
  (kind_name, some(after_kind)) = after_count.cut_text(" \"") else return none
  (text, some(after_text)) = after_kind.cut('"') else return none
  count = try digits.parse_digits(10)
  kind = try Kind.from_name(kind_name)
  if text.is_empty() { return none }

  if kind == :undefined {
    if count > 1 or not after_text.is_empty() { return none }
    return (count, Key { kind, text, file: none })
  }

  file = file_name(try after_text.strip_prefix(" "))
  if file.is_empty() { none } else { (count, Key { kind, text, file }) }
}

// Returns the file's contents. The lines that have no file come first.
pub fn Baseline.text(self) -> Text {
  var text = ""
  for key in @counts.keys().sorted_by(key => (key.file else "", key.kind.name, key.text)) {
    text.add("{@count(key)} {key.kind.name} \"{key.text}\"")
    if key.file is some(file) { text.add(" {file}") }
    text.add("\n")
  }

  text
}

// Returns the baseline that accepts just these uses.
pub fn Baseline.of(listed: [Key]) -> Baseline {
  claim every key: Key { result.count(key) == listed.count(other => other == key) }

  var baseline = Baseline {}
  for key in listed { baseline.counts.increment(key) }
  baseline
}

// Lowers each count to the number that's listed now, and drops those that reach 0.
pub fn Baseline.pruned(self, listed: Baseline) -> Baseline {
  claim every key: Key { result.count(key) == min(@count(key), listed.count(key)) }

  // It never adds a line or raises a count.
  claim every key, count in result.counts { @counts.has(key) and count <= @counts[key] }

  var pruned = Baseline {}
  for key, count in @counts {
    if listed.count(key) > 0 { pruned.counts[key] = min(count, listed.count(key)) }
  }

  pruned
}
