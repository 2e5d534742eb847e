// Returns the long form of the one word in `text` that is `abbreviation`.
fn spelled(text: Str, abbreviation: Str) -> Text? {
  words = prose.read_words(text)
  at = words.find_where(word => word.text == abbreviation) else panic("the text has it")
  (from, to) = try long_form(words, Size(at), abbreviation)
  prose.phrase_text(words[from..to])
}

test "the long form may come first or second, and across lines" {
  text = each(
    "We sell single sign-on (SSO) too.",
    "We sell SSO (single sign-on).",
    "We sell \"single\nsign-on\"\n(**SSO**)",
    "We sell SSO (a single sign-on)",
  )

  expect spelled(text, "SSO") == "single sign-on"
}

// A word may give several letters, and a minor word one or none.
const known_long_forms = [
  ("hypertext markup language", "HTML"),
  ("extensible markup language", "XML"),
  ("secure sockets layer", "SSL"),
  ("database", "DB"),
  ("software as a service", "SaaS"),
  ("create, read, update and delete", "CRUD"),
  ("research & development", "R&D"),
  ("time to live", "TTL"),
  ("time to first byte", "TTFB"),
  ("text-to-speech", "TTS"),
  ("out of memory", "OOM"),
  ("out-of-order execution", "OOE"),
  ("office of operations", "OO"),
  ("authentication, authorization and accounting", "AAA"),
  ("identity and access management", "IAM"),
  ("to be determined", "TBD"),
  ("workers' compensation board", "WCB"),
  ("international workers' day", "IWD"),
  ("user's guide", "UG"),
  ("as soon as possible", "ASAP"),
]

// Between them, these begin with the initials of the long forms above.
type Filler =
  | a
  | an
  | at
  | add
  | check
  | delete
  | each
  | hold
  | into
  | its
  | of
  | on
  | open
  | read
  | see
  | the
  | to
  | track
  | use
  | with

test "a long form is found whole, and without the words before it" (
  before: List<Filler>,
  is_wrapped: Bool,
  is_typeset: Bool,
) {
  (long, short) = each(known_long_forms)
  written = long
    .replace(" ", if is_wrapped { "\n" } else { " " })
    .replace("'", if is_typeset { "’" } else { "'" })
  lead = before.map(filler => "{filler.name} ").join("")
  expect spelled("{lead}{written} ({short}).", short) == long
  after_or = spelled("{lead}{written}, or {short}.", short)
  expect after_or == if short is "HTML" | "XML" | "DB" { none } else { long }
  expect spelled("{lead}{short} ({each("", "a ", "the ")}{written}).", short) == long
}

test "one bracket can spell out two abbreviations" {
  text = "Use continuous integration{each("/", " and ")}continuous delivery (CI/CD)."
  expect spelled(text, "CI") == "continuous integration"
  expect spelled(text, "CD") == "continuous delivery"
}

test "other brackets spell nothing out" {
  text = each(
    "SSO (see below)",
    "our login (SSO)",
    "single. Sign on (SSO)",
    "single sign-on (SSO is best)",
    "SSO (single sign-on",
    "SSO (unlike single sign-on)",
    "SSO (SSOv2)",
    "(SSO)",
    "SSO",
  )

  expect spelled(text, "SSO") is none
}

test "a comma and \"or\" may be wrapped, capitalized or in emphasis" {
  link = each(",\nor ", ", or\n", ", Or ", ", or **", "*, or *")
  expect spelled("Single Sign-On{link}SSO", "SSO") == "Single Sign-On"
}

test "nothing is spelled out without both the comma and \"or\"" {
  link =
    each(" or ", ", ", ", and ", ", or the ", ". Or ", ", or, ", ", or-", ",\n\nor ", ", or\n\n")
  expect spelled("single sign-on{link}SSO", "SSO") is none
  expect spelled(each("or SSO", ", or SSO"), "SSO") is none
}

test "a bracket after the abbreviation comes before the words in front of \"or\"" {
  expect spelled("pay cash, or PC (personal check)", "PC") == "personal check"
}
