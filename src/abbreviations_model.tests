// Writes manuals that use abbreviations and spell them out, and works out what's said about them.
import ./helpers/manuals { Manual, Slot, count_line, use_line }

// `ways` has different long forms. `is_plain` is true for two to five capitals that aren't a
// numeral.
table Short | text: Str | is_plain: Bool | ways: Str {
  sso       | "SSO"     | true           | "single sign-on,secure site office,same-site option"
  db        | "DB"      | true           | "database,dark blue,daily backup"
  ascii     | "ASCII"   | true           | "a set code in ink,any sort code in ink,aged sea cat in ice"
  iot       | "IoT"     | false          | "internet of toy,index of term,input-output test"
  numeral   | "XI"      | false          | "extra input,xenon image,exit interview"
  long      | "WYSIWYG" | false          | "wide yard sign in wet yellow grass,why yes it works you guess"
  k8s       | "K8s"     | false          | "Kubernetes,kernel service,key store"
}

type Way = Int where 0 <= it <= 2

fn Short.long_form(self, way: Way) -> Str {
  ways = @ways.split(',').list()
  ways[way % ways.size]
}

// Some word in each of these gives a letter that isn't its initial.
const beyond_initials = [
  "database",
  "extra input",
  "exit interview",
  "why yes it works you guess",
  "Kubernetes",
]

// None of these makes another way to spell it out.
type Variant = as_is | spaced | title_case | plural

fn Variant.of(self, long: Str) -> Text {
  match self {
    :as_is => long
    :spaced => long.replace("-", " ")
    :title_case => long.words().map(word => manuals.capitalized(word)).join(" ")
    :plural => if long.ends_with("s") { long } else { "{long}s" }
  }
}

table Ending | text: Str {
  bare       | ""
  plural     | "s"
  possessive | "'s"
}

type Kind =
  | alone
  | after_long_form(Way, Variant)
  | before_long_form(Way, Variant)
  | after_or(Way, Variant)  // This only spells it out by initials, or as the glossary does.
  | in_lower_case           // This is an ordinary word, and no use of the abbreviation.

data Mention { is_second: Bool, kind: Kind, ending: Ending, slot: Slot }

type Rule = prefer | define(Way)

// What the glossary's other lines say of a long form.
type Ruling = nothing | banned | first_word_banned | replaced | preferred

fn Ruling.line(self, long: Str) -> Text {
  match self {
    :nothing => ""
    :banned => "ban: {long}"
    :first_word_banned => "ban: {long.split_in(ascii_set(" -"))[0]}"
    :replaced => "ban: {long} -> other"
    :preferred => "prefer: {long}"
  }
}

// `way` is the same for a long form's variants.
data LongForm { way: Text, variant: Variant, text: Text, place: Text }

fn LongForm.shown(self, ruling: Ruling?) -> Text {
  if ruling == :preferred and @variant != :plural { @way } else { @text }
}

data Use { short: Short, text: Text, place: Text, is_shouted: Bool, long: LongForm? }

fn Manual.mention(edit self, short: Short, mention: Mention, official: Str?) -> Use? {
  has_own_s = short.text.ends_with("s") and mention.ending == :plural
  text = "{short.text}{if has_own_s { "" } else { mention.ending.text }}"

  // A small letter would make the frame's own words look like abbreviations.
  is_shouted =
    mention.slot.frame == :shouted and mention.kind == :alone and text == text.upper_ascii()
  var slot = mention.slot
  if slot.frame == :shouted and not is_shouted { slot.frame = :middle }

  match mention.kind {
    :alone => Use { short, text, place: @add([text], slot)[0], is_shouted, long: none }
    :after_long_form(way, variant) | :before_long_form(way, variant) => {
      phrase = variant.of(short.long_form(way))
      is_after = mention.kind is :after_long_form(_, _)
      (outside, inside) = if is_after { (phrase, text) } else { (text, phrase) }
      places = @add(["{outside} (", "{inside})"], slot)
      (long_at, short_at) = if is_after { (0, 1) } else { (1, 0) }
      long = LongForm { way: short.long_form(way), variant, text: phrase, place: places[long_at] }
      Use { short, text, place: places[short_at], is_shouted, long }
    }
    :after_or(way, variant) => {
      phrase = variant.of(short.long_form(way))
      places = @add(["{phrase}, or ", text], slot)
      counts = not beyond_initials.has(short.long_form(way)) or short.long_form(way) == official
      long = LongForm { way: short.long_form(way), variant, text: phrase, place: places[0] }
      Use { short, text, place: places[1], is_shouted, long: if counts { long } else { none } }
    }
    :in_lower_case => {
      _ = @add([short.text.lower_ascii()], slot)
      none
    }
  }
}

fn order_section(uses: [Use], must_spell_out: Bool) -> Text? {
  short = uses[0].short.text
  at = uses.find_where(use => use.long is not none) else {
    first = try uses.first_where(use => must_spell_out and not use.is_shouted)
    count = if uses.size == 1 { "1 use" } else { "{uses.size} uses" }
    return "{short} is never spelled out ({count})\n{use_line(first.place, first.text)}"
  }

  if at == 0 { return none }

  // It's spelled out at whichever part comes first.
  long = try uses[at].long
  place = try [long.place, uses[at].place].min_by(each_place => position(each_place))
  "{short} is used before it's spelled out, at {place}\n"
    + uses[..at].map(use => use_line(use.place, use.text)).join("")
}

fn position(place: Str) -> List<Int> { place.split(':').filter_map(digits => digits.to_int()) }

// Each way is shown as the glossary has it, or else as it was first written.
fn ways_section(uses: [Use], official: Str?, rulings: Map<Text, Ruling>) -> Text? {
  rows = uses
    .filter_map(use => use.long)
    .group_by(long => long.way)
    .map((way, same) => (if way == official { way } else { same[0].shown(rulings.get(way)) }, same))
    .sorted_by(((name, same)) => (-same.size, name))
  if rows.size == 1 and official is none { return none }

  allowed = rows.filter(row => rulings.get(row.1[0].way) is none | some(:nothing | :preferred))
  most = allowed.map(row => row.1.size).max()
  leaders = allowed.filter(row => row.1.size == most).map(row => row.0)
  (right, advice) = match (official, leaders) {
    (some(long), _) => (copy long, "Use \"{long}\" (glossary)")
    (none, []) => ("", "Banned by the glossary")
    (none, [winner]) if allowed.size < rows.size => (winner, "Use \"{winner}\" (glossary)")
    (none, [winner]) => (winner, "Use \"{winner}\" (majority)")
    (none, _) => ("", "No winner: {manuals.in_quotes(leaders, "and")} are tied")
  }

  if rows.all(row => row.0 == right) { return none }
  var text = "{uses[0].short.text} is spelled out inconsistently. {advice}\n"
  for (name, same) in rows.sorted_by(row => row.0 != right) {
    text.add(count_line(same.size, name))
    if name != right {
      text.add(same.map(long => use_line(long.place, long.text)).join(""))
    }
  }

  text
}

test "what's said about abbreviations agrees with the model" (
  mentions: List<Mention>,
  rule: Rule?,
  rulings: [Ruling; 3],
) {
  expect_model(each(Short.all), mentions, rule, rulings)
}

// Rival long forms are scarce among all the other mentions.
test "long forms under bans and preferences agree with the model" (
  long_forms: List<(Way, Variant)>,
  rulings: [Ruling; 3],
) {
  slot = Slot { frame: :middle, is_wrapped: false, has_returns: false, starts_document: false }
  mentions = long_forms.map(((way, variant)) => {
    Mention { is_second: false, kind: :after_long_form(way, variant), ending: :bare, slot }
  })

  expect_model(:sso, mentions, each(none, Rule.define(0)), rulings)
}

fn expect_model(first: Short, mentions: [Mention], rule: Rule?, drawn_rulings: [Ruling; 3]) {
  second: Short = if first == :sso { :db } else { :sso }
  official = if rule is some(:define(way)) { first.long_form(way) } else { none }
  var rules: Text = match official {
    some(long) => "abbreviation: {first.text} = {long}"
    none => if rule == :prefer { "prefer: {first.text}" } else { "" }
  }

  var rulings = Map<Text, Ruling>()
  for at, long in first.ways.split(',').list() {
    if long == official { continue }
    rulings[long] = drawn_rulings[at]
    rules.add("\n{drawn_rulings[at].line(long)}")
  }

  var manual = Manual.new(), uses = List<Use>(), ordinary = List<Short>()
  for mention in mentions {
    short = if mention.is_second { second } else { first }
    use = manual.mention(short, mention, official) else {
      ordinary.push(short)
      continue
    }

    // With one capital, it takes the glossary to make it an abbreviation.
    if short != :k8s or official is not none { uses.push(use) }
  }

  var sections = List<Text?>()
  for short, history in uses.group_by(use => use.short) {
    must_spell_out = if short == first and rule is not none {
      rule != :prefer
    } else {
      short.is_plain and not ordinary.has(short)
    }

    sections.push(order_section(history, must_spell_out))
    sections.push(ways_section(history, if short == first { official } else { none }, rulings))
  }

  expected = sections.filter_map(section => section).join("\n")
  expect without_terms(manual.report(rules)) == expected
  expect without_terms(manual.report(rules, ignore_case: true)) == expected
}

// The groups of terms come first, and terms_model.tests checks those.
fn without_terms(report: Str) -> Text {
  report.split_text("\n\n")
    .filter(
      section => not ["Use ", "No winner", "Banned"].any(advice => section.starts_with(advice))
    )
    .filter(section => not section.is_empty())
    .map(section => "{section.trim_end()}\n")
    .join("\n")
}
