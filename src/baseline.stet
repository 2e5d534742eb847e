// The findings that have been accepted.

pub type Kind = early | glossary | undefined | variant

// What a listed use is accepted by. It has no line or column, so it outlasts edits that move the
// use. Only an `undefined` one has no file.
pub data Key { kind: Kind, text: Text, file: Text? }

// Drops any leading "./". The second slash of ".//a.md" goes too, since "/a.md" is another file.
pub fn file_name(listed: Str) -> Str {
  var name = listed
  while name.strip_prefix("./") is some(rest) { name = rest.trim_start_chars("/") }
  name
}
