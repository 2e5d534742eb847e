fn bases(word: Str) -> List<Text> { Ending.all.filter_map(ending => ending.base_of(word)) }

test "each ending comes off, and goes back on" {
  for (word, base) in [
    ("user's", "user"),
    ("logins", "login"),
    ("checkboxes", "checkbox"),
    ("retries", "retry"),
    ("retried", "retry"),
    ("cached", "cache"),
    ("freed", "free"),
    ("emailed", "email"),
    ("blogged", "blog"),
    ("caching", "cache"),
    ("emailing", "email"),
    ("blogging", "blog"),
    ("APIs", "API"),
    ("RETRIES", "RETRY"),
    ("cafés", "café"),
  ] {
    expect Ending.all.first_where(ending => ending.base_of(word) == base)?.added_to(base) == word
  }
}

test "letters that only look like an ending stay on" {
  expect bases(each("", "s", "as", "class", "thing", "seed", "red", "é")) == []
  expect not bases("notes").has("not")
  expect bases("freed") == ["free"]
}
