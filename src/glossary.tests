fn rules(text: Str) -> List<(Text, Rule)> { parse(text).rules.map((key, rule) => (key, rule)) }

test "each kind of rule is read, and comments and blank lines aren't" {
  expect rules(
    "\u{feff}# House style\r\n\nprefer: Sign  In, C#\nban: simply\n  ban: e.g., a/b -> such as"
  )
    == [
      ("signin", :prefer(["Sign In"])),
      ("c#", :prefer(["C#"])),
      ("suchas", :prefer(["such as"])),
      ("simply", :ban),
      ("e.g", :replace("suchas")),
      ("a/b", :replace("suchas")),
    ]
}

test "spellings on one line are all allowed" {
  expect rules("ban: set-up -> setup\nprefer: setup, set up")
    == [("setup", :prefer(["setup", "set up"]))]
}

test "a spelling that's preferred twice is allowed once" {
  expect rules("prefer: e-mail, email, e-mail") == [("email", :prefer(["e-mail", "email"]))]
}

test "banning a variant leaves the preferred spelling allowed" {
  expect rules(each("ban: signin\nprefer: sign-in", "ban: signin -> sign-in"))
    == [("signin", :prefer(["sign-in"]))]
}

test "rules that disagree are refused" {
  text = each(
    "prefer: sign-in\nprefer: signin",
    "prefer: sign-in\nban: sign-in",
    "prefer: sign-in\nban: login -> signin",
    "prefer: login\nban: log-in -> sign-in",
    "ban: a -> b\nban: b -> c",
    "ban: a -> b\nban: a -> c",
    "abbreviation: PC = personal computer\nabbreviation: PC = program counter",
  )

  expect parse(text) fails Invalid { line: 2, problem: :conflict(_, 1) }
}

test "a line that isn't a rule is refused" {
  expect parse("\n{each("sign-in", "prefers: sign-in")}") fails Invalid {
    line: 2,
    problem: :not_a_rule,
  }

  expect parse(
    each("prefer:", "ban: a,", "ban: a ->", "ban: --force", "ban: a!", "prefer: a -> b")
  ) fails Invalid { line: 1, problem: :not_a_phrase(_) }
}

test "an abbreviation and its long form are both preferred spellings" {
  style = parse("abbreviation: RW = read, write")
  expect style.long_forms.get("RW")?.spelling == "read, write"
  expect style.rules.values() == [:prefer(["RW"]), :prefer(["read, write"])]
  expect parse("abbreviation: R W = read write") fails Invalid { line: 1, problem: :not_a_word(_) }
  expect parse(each("abbreviation: RW", "ban: a -> b, c")) fails Invalid {
    line: 1,
    problem: :not_a_rule,
  }
}

test "a long form may have a plural possessive, but a ban can't, since it would find nothing" {
  style = parse("abbreviation: WCB = Workers’ Compensation Board")
  expect style.long_forms.get("WCB")?.spelling == "Workers' Compensation Board"
  expect parse("ban: users' guide") fails Invalid { line: 1, problem: :not_a_phrase(_) }
}
