// Returns the long form of the one word in `text` that is `abbreviation`.
fn spelled(text: Str, abbreviation: Str) -> Text? {
  words = prose.read_words(text)
  at = words.find_where(word => word.text == abbreviation) else panic("the text has it")
  (from, to) = try long_form(words, Size(at), abbreviation)
  prose.phrase_text(words[from..to])
}

test "the long form may come first or second, and across lines" {
  text = each(
    "We sell single sign-on (SSO) too.",
    "We sell SSO (single sign-on).",
    "We sell \"single\nsign-on\"\n(**SSO**)",
    "We sell SSO (a single sign-on)",
  )

  expect spelled(text, "SSO") == "single sign-on"
}

test "a word may give several letters, and a minor word none" {
  for (long, short) in [
    ("hypertext markup language", "HTML"),
    ("extensible markup language", "XML"),
    ("secure sockets layer", "SSL"),
    ("database", "DB"),
    ("software as a service", "SaaS"),
    ("create, read, update and delete", "CRUD"),
    ("research & development", "R&D"),
  ] {
    expect spelled("See the {long} ({short}).", short) == long
  }
}

test "one bracket can spell out two abbreviations" {
  text = "Use continuous integration{each("/", " and ")}continuous delivery (CI/CD)."
  expect spelled(text, "CI") == "continuous integration"
  expect spelled(text, "CD") == "continuous delivery"
}

test "other brackets spell nothing out" {
  text = each(
    "SSO (see below)",
    "our login (SSO)",
    "single. Sign on (SSO)",
    "single sign-on (SSO is best)",
    "SSO (single sign-on",
    "SSO (unlike single sign-on)",
    "SSO (SSOv2)",
    "(SSO)",
    "SSO",
  )

  expect spelled(text, "SSO") is none
}
