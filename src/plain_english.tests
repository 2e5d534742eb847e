// Checks when spaced words that include a common word are a use of a term.
import server/scenarios { CommandResult, run_command }
import ./helpers/commands { found, with_files }
import ./helpers/summaries { groups }

test "plain English isn't taken for a misspelled word" with scenarios {
  page = "Logs are a help, and tests are a must in this area.\n"
    + "Stop the process or thread on each processor.\nIt is not able to do notable work.\n"
  with_files([("a.md", page)], () => { expect run_command("a.md") == CommandResult {} })
}

test "set up, can not and a phrase that's also hyphenated still compete" with scenarios {
  page = "Run the setup, check the setup, then set up the rest.\n"
    + "You cannot stop, cannot wait and can not leave.\n"
    + "It comes as-is, stays as-is and goes as is.\n"
  with_files([("a.md", page)], () => {
    expect run_command("a.md") == found("""
      Use "setup" (majority)
           2  setup
           1  set up
                a.md:1:38: set up

      Use "cannot" (majority)
           2  cannot
           1  can not
                a.md:2:34: can not

      Use "as-is" (majority)
           2  as-is
           1  as is
                a.md:3:38: as is
      """)
  })
}

test "a glossary rule finds a phrase of common words" with scenarios {
  page = "Logs are a help in this area, but not any more.\n"
  with_files([("rules", "prefer: anymore\n"), ("a.md", page)], () => {
    expect run_command("-g rules a.md") == found("""
      Use "anymore" (glossary)
           1  any more
                a.md:1:39: any more
      """)
  })
}

test "ordinary English isn't taken for a variant" {
  expect groups(
    "ask IT if it is in Appendix A, a long way along, or may be, or maybe soon, and so on"
  ) == []
  expect groups("tell us, in the US", "ban: US -> United States") == ["US 1"]
}

test "a rule in capitals covers the small letters of a word that isn't common" {
  expect groups("an api, an API", "prefer: API") == ["API 1, api 1"]
}

test "a chance pair competes if it has a hyphen" {
  expect groups("an every-day job, an everyday job") == ["every-day 1, everyday 1"]
}

test "the glossary can still rule on ordinary English" {
  expect groups("log in to it, Very well", "prefer: into\nban: very") == ["in to 1", "Very 1"]
}

test "a name that has a common word is still compared as a phrase" {
  expect groups("open My Account, an account") == []
  expect groups("open My Accounts, My Accounts, my account") == ["My Account 2, my account 1"]
  expect groups("the How-To Guide, the How To Guide") == ["How To Guide 1, How-To Guide 1"]
}

test "common words compete with their own hyphens, whatever the ending or the capitals" {
  expect groups("the how-tos, a how to") == ["how to 1, how-to 1"]
  expect groups("Not-null, and not nulls") == ["not null 1, not-null 1"]
  expect groups("an out-of-the-box, out of-the box") == ["out of-the box 1, out-of-the-box 1"]
  expect groups("a how-to guide, a howtoguide") == ["how-to guide 1, howtoguide 1"]
}

// `competes` says whether the spaced phrase is a use of the one word, with nothing else to go by.
table Phrase      | spaced: Str  | competes: Bool {
  both_common     | "are a"      | false
  first_common    | "not able"   | false
  last_common     | "process or" | false
  middle_common   | "man of war" | false
  beside_particle | "up to date" | false
  only_can        | "can teen"   | false
  only_not        | "what not"   | false
  none_common     | "data base"  | true
  single_letter   | "e mail"     | true
  with_in         | "log in"     | true
  with_on         | "on line"    | true
  with_up         | "set up"     | true
  with_out        | "time out"   | true
  with_off        | "off load"   | true
  with_over       | "fail over"  | true
  can_not         | "can not"    | true
}

table Spacing | joint: Str | reported: Str {
  closed      | ""         | ""
  spaced      | " "        | " "
  wrapped     | "\n"       | " "
  hyphenated  | "-"        | "-"
}

test "spaced words are counted just when they're a way to write the term" (
  uses: List<(Spacing, Bool)>,
  is_banned: Bool,
) {
  phrase = each(Phrase.all)
  spaces_count = phrase.competes or is_banned or uses.any(use => use.0 == :hyphenated)
  var text = "", expected = Map<Text, Int>()
  for (spacing, starts_sentence) in uses {
    use = phrase.spaced.replace(" ", spacing.joint)
    text.add(if starts_sentence { "{use[..1].upper_ascii()}{use[1..]}. " } else { "Yes, {use}. " })
    if spacing.reported != " " or spaces_count {
      expected.increment(phrase.spaced.replace(" ", spacing.reported))
    }
  }

  if expected.size == 1 and not is_banned { expected = Map() }

  rules = if is_banned { "ban: {phrase.spaced.replace(" ", "")}" } else { "" }
  var counted = Map<Text, Int>()
  for group in summaries.groups_in(text, rules) {
    for row in group.rows {
      counted.get_or_insert(row.spellings[0].lower_ascii(), 0) += row.count
    }
  }

  expect counted == expected
}
