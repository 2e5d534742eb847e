// Checks when a word with an ending is a use of the term that it would be without one.
import unicode
import server/scenarios { run_command }
import ./helpers/commands { found, with_files }
import ./helpers/manuals { capitalized }
import ./helpers/reports { report_on }
import ./helpers/summaries { groups }

test "an ordinary word isn't a short term in capitals with -ed or -ing" with scenarios {
  page = "Active Directory (AD) holds users. We added one to AD, and are adding more.\n"
    + "A personal identification number (PIN) is pinned. Keep it pinned.\nIt was killed.\n"
  with_files([("g.txt", "ban: KILL\n"), ("a.md", page)], () => {
    expect run_command("-g g.txt a.md") == found("""
      Banned by the glossary
           1  kill
                a.md:3:8: killed
      """)
  })
}

test "a ban in small letters finds a capital S, and one in capitals doesn't" with scenarios {
  page = "# KNOWN BUGS\n\nNo bugs are left. Use HTTPS.\n"
  with_files([("g.txt", "ban: bug, HTTP\n"), ("a.md", page)], () => {
    expect run_command("-g g.txt a.md") == found("""
      Banned by the glossary
           2  bug
                a.md:1:9: BUGS
                a.md:3:4: bugs

      HTTPS is never spelled out (1 use)
                a.md:3:23: HTTPS
      """)
  })
}

test "a ban that ends in an acronym passes a longer acronym" with scenarios {
  rules = "ban: plain HTTP\nprefer: HTTP, HTTPS\n"
  with_files(
    [("glossary.txt", rules), ("a.md", "Use plain HTTPS, and never plain HTTP.\n")],
    () => {
      expect run_command("-g glossary.txt a.md") == found("""
        Banned by the glossary
             1  plain HTTP
                  a.md:1:28: plain HTTP
        """)
    },
  )
}

test "a rule covers its phrase with an ending" with scenarios {
  page = "# EMAILS\n\nIt synced, and then crashes.\n"
  with_files([("g.txt", "ban: sync, crash\nprefer: e-mail\n"), ("a.md", page)], () => {
    expect run_command("-g g.txt a.md") == found("""
      Use "e-mail" (glossary)
           1  email
                a.md:1:3: EMAILS

      Banned by the glossary
           1  sync
                a.md:3:4: synced

      Banned by the glossary
           1  crash
                a.md:3:21: crashes
      """)
  })
}

test "a ban finds a longer word in -eed" with scenarios {
  page = "Delivery is guaranteed.\nMemory is freed. Read the feed.\n"
  with_files([("glossary.txt", "ban: guarantee, free, fee\n"), ("a.md", page)], () => {
    expect run_command("-g glossary.txt a.md") == found("""
      Banned by the glossary
           1  guarantee
                a.md:1:13: guaranteed

      Banned by the glossary
           1  free
                a.md:2:11: freed
      """)
  })
}

test "an acronym keeps its S" {
  expect groups("use HTTP, HTTPS, HTTPS or https") == ["HTTPS 2, https 1"]
}

test "an acronym keeps its S at the end of a phrase, but a shouted phrase doesn't" {
  rules = each("ban: PLAIN HTTP", "ban: plain HTTP", "prefer: plain HTTP")
  expect groups("use plain{each(" ", "-")}HTTPS", rules) == []
  expect groups("the WHITE LISTS, WHITE-LISTS or whitelists", "ban: whitelist")
    == ["WHITE LIST 1, WHITE-LIST 1, whitelist 1"]
}

test "a ban whose last word has a small letter finds an acronym's S, unless the glossary has that acronym" {
  expect groups("use HTTPS", "ban: http") == ["HTTP 1"]
  expect groups("see open BUGS", "ban: open bug") == ["open BUG 1"]
  rules =
    each("ban: http -> HTTPS", "ban: http\nprefer: HTTPS", "ban: http\nabbreviation: HTTPS = a")
  expect groups("use HTTPS", rules) == []
}

test "a banned phrase that ends in one letter is found with an ending" {
  expect groups("take plan B's route, or two plan Bs", "ban: plan B") == ["plan B 2"]
  expect groups("PLAN B'S ROUTE", "ban: plan B") == ["PLAN B 1"]
  expect groups("TWO PLAN BS", each("ban: PLAN B", "prefer: plan-B")) == []
  expect groups(each("we plan as we go", "We Plan As We Go"), "ban: plan A") == []
}

test "an acronym with no vowel is found with -ed or -ing" {
  expect groups("we SSHed in, and are SSHing", "ban: SSH") == ["SSH 2"]
  expect groups("a string, a STRING", "ban: STR") == ["STRING 1, string 1"]
}

test "a common word isn't an abbreviation with an ending" {
  rules = each("", "abbreviation: HA = high availability", "ban: hi, WA")
  expect groups("it has HA, as his was", rules) == []
  expect groups("it does", "ban: do") == ["do 1"]
}

fn groups_among(phrases: [Text], rules: Str) -> List<Text> {
  groups("We like {phrases.join(", ")}.", rules)
}

table Verb | bare: Str | inflected: Str       | is_short: Bool {
  ad       | "ad"      | "added adding"       | true
  pin      | "pin"     | "pinned pinning"     | true
  rest     | "rest"    | "rested resting"     | true
  spy      | "spy"     | "spied spying"       | true
  cache    | "cache"   | "cached caching"     | true
  e_mail   | "e-mail"  | "e-mailed e-mailing" | true
  eclat    | "éclat"   | "éclated"            | true
  agree    | "agree"   | "agreed agreeing"    | true
  search   | "search"  | "searched searching" | false
}

type Case = capitals | small | first_capital

fn Case.of(self, text: Str) -> Text {
  match self {
    :capitals => unicode.upper(text)
    :small => text
    :first_capital => capitalized(text)
  }
}

// `respell` bans another spelling of a term that the glossary prefers in capitals.
type Rule = prefer | prefer_too | replacement | ban | replace | respell

fn Rule.line(self, term: Str) -> Text {
  match self {
    :prefer => "prefer: {term}"
    :prefer_too => "prefer: {unicode.upper(term)}, {term}"
    :replacement => "ban: other -> {term}"
    :ban => "ban: {term}"
    :replace => "ban: {term} -> other"
    :respell => {
      spaced = term.replace("-", "").char_list().map(c => "{c}").join(" ")
      "ban: {spaced} -> {unicode.upper(term)}"
    }
  }
}

test "a short term in capitals only takes -ed or -ing with those capitals, or if it's banned" (
  others: List<Case>,
  rule: (Rule, Case)?,
  inflected_case: Case,
) {
  verb = each(Verb.all)
  written = ([Case.capitals] + others.first_items(2)).map(case => case.of(verb.bare))
  rules = if rule is some((kind, case)) { kind.line(case.of(verb.bare)) } else { "" }
  is_only_in_capitals =
    others.first_items(2).all(case => case == :capitals) and rule?.1 is none | some(:capitals)
  is_banned = rule?.0 is some(:ban | :replace | :respell)
  is_use = not verb.is_short or not is_only_in_capitals or is_banned or inflected_case == :capitals

  // A word that's a use counts just as the bare term would, and any other changes nothing.
  word = inflected_case.of(each(verb.inflected.words().list()))
  same: List<Text> = if is_use { [inflected_case.of(verb.bare)] } else { [] }
  expect groups_among([word] + written, rules) == groups_among(same + written, rules)
}

// Each phrase comes first, and then its forms. Between them they have each vowel as a verb's only
// one, each sound that takes -es, and each size of word around an acronym's.
const paradigms = [
  "tag,tags,tag's,tagged,tagging",
  "test,tests,tested,testing",
  "fix,fixes,fixed,fixing",
  "log,logs,logged,logging",
  "bug,bugs,bug's,bugged,bugging",
  "sync,syncs,synced,syncing",
  "type,types,typed,typing",
  "free,frees,freed,freeing",
  "try,tries,tried,trying",
  "bus,buses,bused",
  "buzz,buzzes",
  "patch,patches",
  "crash,crashes,crashed",
  "echo,echoes,echoed",
  "email,emails,emailed",
  "white list,white lists,white-lists,whitelists,white listed",
  "plan B,plan Bs,plan B's",
]

fn listed(page: Str, rules: Str) -> List<Text> {
  summaries.groups_in(page, rules)
    .flat_map(group => group.rows.flat_map(row => row.listed.map(use => use.text)))
}

// Writes a phrase with a hyphen that no document has, so that all of its uses are wrong.
fn respelled(phrase: Str) -> Text { "{phrase[..1]}-{phrase[1..]}" }

test "a rule covers its phrase with each simple ending" {
  forms = each(paradigms).split(',').list()
  rules = each("ban: {forms[0]}", "ban: {forms[0]} -> other", "prefer: {respelled(forms[0])}")
  form = each(forms)
  use = each(copy form, capitalized(form))
  expect listed("We like {use}.", rules) == [use]
}

test "a ban whose last word has a small letter finds each form, whatever its capitals" (
  is_capital: [Bool; 12],
  is_shouted: Bool,
) {
  forms = each(paradigms).split(',').list()
  small = forms[0].lower_ascii()
  banned = each(copy small, capitalized(small))
  rules = each(
    "ban: {banned}",
    "ban: {banned.upper_ascii()} -> other\nban: {banned} -> other",
    "ban: {banned} -> {respelled(banned)}",
  )

  var use = ""
  for at, c in each(forms).char_list() {
    use.push_char(if is_shouted or is_capital[at] { unicode.upper_char(c) } else { c })
  }

  expect listed("{if is_shouted { "#" } else { "We like" }} {use}", rules) == [use]
}

test "a short word only loses a capital S to a ban that has a small letter in its last word" (
  bans: List<(Case, Case)>,
  first_case: Case,
) {
  (first, last) = each(("plain", "http"), ("open", "bug"), ("plan", "b"))
  joint = each(" ", "-")
  lines = bans.first_items(2).map(((a, b)) => (a.of(first), b.of(last)))
  use = "{first_case.of(first)}{joint}{last.upper_ascii()}S"

  // A ban that's all capitals can't show an acronym, so it finds a shouted phrase's plural.
  is_found = lines.any(((a, b)) => {
    b != b.upper_ascii() or (a == a.upper_ascii() and first_case == :capitals and b.size > 1)
  })

  rules = lines.map(((a, b)) => "ban: {a}{joint}{b}\n").join("")
  expect listed("We like {use}.", rules).has(use) == is_found
}

type Letter = c | d | e | p | s

test "a ban covers any acronym with a small ending" (
  first: Letter,
  second: Letter,
  rest: List<Letter>,
) {
  acronym = ([first, second] + rest).map(letter => letter.name.upper_ascii()).join("")
  use = "{acronym}{each("'s", "ed", "ing")}"
  expect listed("We like {use}.", "ban: {acronym}") == [use]
}

test "a word in -eed loses its d just if it has five letters, whatever word comes before it" (
  letters: List<Letter>,
  case: Case,
) {
  base = "{each("f", "é")}{letters.first_items(3).map(letter => letter.name).join("")}ee"
  phrase = "{each("", "data ", "data-")}{base}"
  use = case.of("{phrase}d")
  loses_d = base.char_count() >= 4
  expect listed("We like {use}.", "ban: {phrase}").has(use) == loses_d

  // Long forms are compared by the same rule.
  short = unicode.upper("d{base.first_chars(1)}")
  page = "We like data {base} ({short}), and data {base}d ({short})."
  expect report_on(page).is_empty() == loses_d
}

test "a rule covers its word with an ending in capitals too, unless that looks like an acronym" {
  forms = each(paradigms.filter(paradigm => not paradigm.has(' '))).split(',').list()
  use = each(forms).upper_ascii()
  rules = each("ban: {forms[0].upper_ascii()}", "prefer: {respelled(forms[0])}")
  is_acronym = use.ends_with("S") and use.size <= 5 and use != forms[0].upper_ascii()
  expect listed("# {use}", rules).has(use) == not is_acronym
}

test "a shouted phrase keeps its S if its ban ends in an acronym, unless it's a possessive" {
  page = "# WHITE LISTS\n\n# PLAIN HTTPS\n\n# VITAMIN D'S USES\n\n# OPEN FTPS\n"
  expect report_on(page, "ban: WHITE LIST, plain HTTP, vitamin D\nban: OPEN FTP\n") == """
    Banned by the glossary
         1  WHITE LIST
              a.md:1:3: WHITE LISTS

    Banned by the glossary
         1  VITAMIN D
              a.md:5:3: VITAMIN D'S

    Banned by the glossary
         1  OPEN FTP
              a.md:7:3: OPEN FTPS

    """
}
