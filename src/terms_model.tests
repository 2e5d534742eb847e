// Writes manuals about three terms at a time, and works out their whole reports from the spec, with
// and without --ignore-case.
import unicode
import ./helpers/manuals { Excuse, Manual, Slot, capitalized }

// Between them, these have every ending. `last` lists the forms of the second word, bare one first.
table Family | first: Str | last: Str {
  sign_in    | "sign"     | "in ins in's"
  white_list | "white"    | "list lists listed listing"
  check_box  | "check"    | "box boxes box's boxed"
  sub_query  | "sub"      | "query queries queried querying"
  web_log    | "web"      | "log logs logged logging"
  pre_cache  | "pre"      | "cache caches cached caching"
  eco_mode   | "éco"      | "mode modes mode's"
  vitamin_d  | "vitamin"  | "d d's"
}

table Spacing | joint: Str {
  closed      | ""
  hyphen      | "-"
  space       | " "
}

data Spelling { spacing: Spacing, has_first_capital: Bool, has_last_capital: Bool }

type Ending = Int where 0 <= it <= 3  // This picks one of a family's last words.

const closed_up = Spelling { spacing: :closed, has_first_capital: false, has_last_capital: false }

fn Family.spelled(self, spelling: Spelling, ending: Ending = 0) -> Text {
  forms = @last.words().list()
  last = forms[ending % forms.size]
  (if spelling.has_first_capital { capitalized(@first) } else { copy @first })
    + spelling.spacing.joint
    + if spelling.has_last_capital { capitalized(last) } else { copy last }
}

// A ban on the first or the second term may name the third as its replacement.
type Role = first | second | third
type Rule = prefer(Spelling, Spelling?) | ban(Spelling) | replace(Spelling)

data Topic { family: Family, rule: Rule? }
data Use { role: Role, spelling: Spelling, ending: Ending, slot: Slot }

fn Topic.allowed(self) -> List<Text>? {
  :prefer(one, other) = try @rule else return []
  var allowed: List<Text> = [@family.spelled(one)]
  if other is some(spelling) { allowed.push_unique(@family.spelled(spelling)) }
  allowed
}

fn Topic.glossary_line(self, replacement: Family) -> Text {
  match @rule {
    none => ""
    some(:prefer(_, _)) => "prefer: {(@allowed() else []).join(", ")}"
    some(:ban(spelling)) => "ban: {@family.spelled(spelling)}"
    some(:replace(spelling)) =>
      "ban: {@family.spelled(spelling)} -> {replacement.spelled(closed_up)}"
  }
}

// A use as the manual has it. `bare` is `text` without its ending.
data Written { group: Role, text: Text, bare: Text, excuse: Excuse, place: Text }

fn Use.text(self, family: Family, ending: Ending) -> Text {
  match @slot.frame.excuse {
    :nothing | :first_letter => family.spelled(@spelling, ending)
    :each_word => {
      has_last_capital = @spelling.spacing != :closed or @spelling.has_last_capital
      family.spelled(Spelling { ..@spelling, has_first_capital: true, has_last_capital }, ending)
    }
    :everything => unicode.upper(family.spelled(@spelling, ending))
  }
}

// Lowers the capitals that would be excused.
fn lowered(text: Str, excuse: Excuse) -> Text {
  var lower = "", starts_word = true
  for at, c in text.char_list() {
    is_excused = match excuse {
      :nothing => false
      :first_letter => at == 0
      :each_word => starts_word
      :everything => true
    }

    lower.push_char(if is_excused { unicode.lower_char(c) } else { c })
    starts_word = c is ' ' | '-'
  }

  lower
}

// An excused capital may stand for a small letter, but a small letter never stands for a capital.
fn Written.could_mean(self, spelling: Str) -> Bool {
  lowered(@bare, @excuse) == lowered(spelling, @excuse)
    and capitals(spelling).all(at => capitals(@bare).has(at))
}

fn capitals(text: Str) -> List<Int> {
  var places = List<Int>()
  for at, c in text.char_list() {
    if unicode.is_upper(c) { places.push(at) }
  }

  places
}

fn Written.doubts(self) -> Int {
  capitals(@bare).size - capitals(lowered(@bare, @excuse)).size
}

// A use only brings a spelling of its own if no surer use, and no rule, explains it.
fn rivals(uses: [Written], allowed: [Text]) -> List<Text> {
  var found = allowed.map(spelling => (spelling, spelling))
  for use in uses.sorted_by(use => (use.doubts(), use.bare)) {
    if not found.any(rival => use.could_mean(rival.0)) {
      found.push((use.bare, lowered(use.bare, use.excuse)))
    }
  }

  has_small_rival = found.any(rival => capitals(rival.0).is_empty())
  found.map(((written, lower)) => {
    if has_small_rival and capitals(lower).is_empty() { lower } else { written }
  })
}

fn strongest(spellings: [Text], uses: [Written]) -> List<Text> {
  votes = Map.of(spellings, spelling => (spelling, uses.count(use => use.could_mean(spelling))))
  spellings.filter(spelling => votes.get(spelling) == votes.values().max())
}

fn advice(allowed: List<Text>?, winners: [Text]) -> Text {
  match (allowed, winners) {
    (some([]), _) => "Banned by the glossary"
    (some(spellings), _) => "Use {manuals.in_quotes(spellings, "or")} (glossary)"
    (none, [winner]) => "Use \"{winner}\" (majority)"
    (none, _) => "No winner: {manuals.in_quotes(winners, "and")} are tied"
  }
}

// Returns none if no use needs to change.
fn section(uses: [Written], allowed: List<Text>?) -> Text? {
  preferred = allowed else []
  spellings = rivals(uses, preferred)
  winners = strongest(spellings, uses)
  wrong = uses.filter(use => {
    if allowed is none {
      not winners.all(winner => use.could_mean(winner))
    } else {
      not preferred.any(spelling => use.could_mean(spelling))
    }
  })

  if wrong.is_empty() { return none }
  rows = uses.group_by(use => row_of(use, spellings, uses, preferred))
  printed(allowed, winners, rows, wrong)
}

fn row_of(use: Written, spellings: [Text], uses: [Written], preferred: [Text]) -> List<Text> {
  fitting = spellings.filter(spelling => use.could_mean(spelling))
  if preferred.has(fitting[0]) { copy fitting[..1] } else { strongest(fitting, uses) }
}

fn is_alike(a: Str, b: Str) -> Bool { unicode.upper(a) == unicode.upper(b) }

// Rows that differ only in capitals become one, unless the glossary says which capitals are right.
fn section_ignoring_case(uses: [Written], allowed: List<Text>?) -> Text? {
  preferred = allowed else []
  spellings = rivals(uses, preferred)
  rows = uses.group_by(use => {
    if preferred.any(spelling => is_alike(spelling, use.bare)) {
      return row_of(use, spellings, uses, preferred)
    }

    alike = spellings.filter(spelling => is_alike(spelling, use.bare))
    copy strongest(alike, uses).sorted().last_items(1)
  })

  most = rows.map((_, row) => row.size).max()
  winners =
    spellings.filter(spelling => rows.any((key, row) => key == [spelling] and row.size == most))
  wrong = uses.filter(use => {
    if allowed is none {
      winners.size > 1 or not is_alike(winners[0], use.bare)
    } else {
      not preferred.any(spelling => use.could_mean(spelling))
    }
  })

  if wrong.is_empty() { none } else { printed(allowed, winners, rows, wrong) }
}

fn printed(
  allowed: List<Text>?,
  winners: [Text],
  rows: Map<List<Text>, List<Written>>,
  wrong: [Written],
) -> Text {
  preferred = allowed else []
  var text = "{advice(allowed, winners)}\n"
  for row in rows.entry_list()
      .sorted_by(row => (not preferred.has(row.key[0]), -row.value.size, row.key.join("/"))) {
    text.add(manuals.count_line(row.value.size, row.key.join(" or ")))
    for use in row.value {
      if wrong.has(use) { text.add(manuals.use_line(use.place, use.text)) }
    }
  }

  text
}

// Spaced words are only a term, and only lose an ending, if someone has shown what the term is. So
// unless a rule or a use does that, this adds a use. nested_terms_model.tests has manuals where
// nobody does.
fn with_terms_shown(uses: [Use], topics: [Topic]) -> List<Use> {
  var all = copy uses
  for role in Role.all {
    first = uses.first_where(use => use.role == role) else continue
    is_shown =
      uses.any(use => use.role == role and use.ending == 0 and use.spelling.spacing != :space)
    if not is_shown and topics[Int(role)].rule is none {
      all.push(Use {
        ..first,
        spelling: Spelling { ..first.spelling, spacing: :hyphen },
        ending: 0,
      })
    }
  }

  all
}

test "the whole report agrees with the model" (uses: List<Use>, first: Rule?, second: Rule?) {
  start = each(0..Family.all.size)
  families = Role.all.map(role => Family.all[(start + Int(role)) % Family.all.size])
  is_replacement = first is some(:replace(_)) or second is some(:replace(_))
  topics = [
    Topic { family: families[0], rule: first },
    Topic { family: families[1], rule: second },
    Topic {
      family: families[2],
      rule: if is_replacement { :prefer(closed_up, none) } else { none },
    },
  ]

  var manual = Manual.new(), written = List<Written>()
  for use in with_terms_shown(uses, topics) {
    topic = topics[Int(use.role)]
    text = use.text(topic.family, use.ending)
    written.push(Written {
      group: if topic.rule is some(:replace(_)) { :third } else { use.role },
      text,
      bare: use.text(topic.family, 0),
      excuse: use.slot.frame.excuse,
      place: manual.add([text], use.slot)[0],
    })
  }

  groups = written.group_by(use => use.group)
  sections = groups.filter_map((role, group) => section(group, topics[Int(role)].allowed()))
  rules = topics[..2].map(topic => topic.glossary_line(families[2])).join("\n")
  expect manual.report(rules) == sections.join("\n")

  merged =
    groups.filter_map((role, group) => section_ignoring_case(group, topics[Int(role)].allowed()))
  expect manual.report(rules, ignore_case: true) == merged.join("\n")
}
