// Checks the whole command: its input, its report and its refusals, and that no text breaks it.
import server/scenarios { CommandResult, run_command }
import ./helpers/commands { found, refused, with_files }
import ./helpers/reports { report_on }

test "each group has its counts, and the place of each minority use" with scenarios {
  with_files(
    [
      ("ann.md", "Sign-in is by e-mail.\nThe sign-in page opens.\n"),
      ("bob.md", "After you sign\nin, check your email. Signin is free. So is sign-in."),
    ],
    () => {
      expect run_command("ann.md bob.md") == found("""
        Use "sign-in" (majority)
             3  sign-in
             1  sign in
                  bob.md:1:11: sign in
             1  signin
                  bob.md:2:23: Signin

        No winner: "e-mail" and "email" are tied
             1  e-mail
                  ann.md:1:15: e-mail
             1  email
                  bob.md:2:16: email
        """)
    },
  )
}

test "consistent documents print nothing, and a phrase doesn't run into the next" with scenarios {
  with_files([("a", "the signin sign"), ("b", "in"), ("empty", "")], () => {
    expect run_command("a b empty") == CommandResult {}
  })
}

test "with no paths, it reads standard input" with scenarios {
  with_files([], () => {
    expect run_command("", input: "a Web, web, web").stdout.contains(" stdin:1:3: Web\n")
    expect run_command("", input: [0xff]) == refused("\"standard input\": it isn't UTF-8 text")
  })
}

test "a document that can't be read stops the check" with scenarios {
  with_files([("a", "a Web, web"), ("binary", [0xff])], () => {
    expect run_command("a x") == refused("\"x\": no such file or folder")
    expect run_command("a binary") == refused("\"binary\": it isn't UTF-8 text")
  })
}

test "a glossary names the winners and the bans" with scenarios {
  with_files(
    [
      ("rules", "prefer: sign-in\nban: whitelist -> allowlist\nban: simply\n"),
      ("a", "Simply signin, and signin again.\nYou're whitelisted on the allowlist."),
    ],
    () => {
      expect run_command("--glossary rules a") == found("""
        Banned by the glossary
             1  Simply
                  a:1:1: Simply

        Use "sign-in" (glossary)
             2  signin
                  a:1:8: signin
                  a:1:20: signin

        Use "allowlist" (glossary)
             1  allowlist
             1  whitelist
                  a:2:8: whitelisted
        """)
    },
  )
}

test "a glossary that's missing or wrong stops the check" with scenarios {
  with_files([("rules", "prefer: sign-in\nprefer: signin\n"), ("a", "")], () => {
    expect run_command("-g x a") == refused("\"x\": no such file or folder")
    expect run_command("-g rules a")
      == refused("rules:2: \"signin\" conflicts with the rule on line 1")
  })
}

test "a second glossary is refused" with scenarios {
  with_files(
    [
      ("company.txt", "ban: whitelist\n"),
      ("team.txt", "ban: simply\n"),
      ("a.md", "Edit the whitelist.\n"),
    ],
    () => {
      result = run_command("-g company.txt -g team.txt a.md")
      expect result.exit_code == 2 and result.stdout == "" and result.stderr.contains("--glossary")
    },
  )
}

test "a line that isn't a rule is refused with its reason" with scenarios {
  (line, reason) = each(
    ("sign-in", `expected "prefer: A", "ban: A", "ban: A -> B" or "abbreviation: A = B"`),
    ("ban: --force", `"--force" isn't words joined by spaces, hyphens or slashes`),
    ("abbreviation: R W = read write", `"R W" isn't a single word`),
  )

  with_files([("rules", "# House style\n{line}\n"), ("a", "")], () => {
    expect run_command("-g rules a") == refused("rules:2: {reason}")
  })
}

table Piece   | text: Str {
  sign        | "sign"
  word_in     | "in"
  signins     | "signins"
  capital     | "Sign"
  short       | "SI"
  accent      | "É"
  digit       | "1"
  space       | " "
  indent      | "    "
  newline     | "\n"
  return_key  | "\r"
  hyphen      | "-"
  dot         | "."
  slash       | "/"
  quote       | ">"
  hash        | "#"
  tick        | "`"
  fence       | "```"
  star        | "*"
  open        | "("
  close       | ")"
  open_link   | "["
  close_link  | "]"
  tag         | "<"
  code        | "<code>"
  end_code    | "</code>"
  comment     | "<!--"
  end_comment | "-->"
  entity      | "&"
  semicolon   | ";"
}

test "whatever the markup, each listed place has the word that's reported there" (
  pieces: List<Piece>,
) {
  text = pieces.map(piece => piece.text).join("")
  findings = report_on(text, "prefer: sign-in\nban: sign, in, é, 1")
  for line in findings.lines() {
    listing = line.trim().strip_prefix("a.md:") else continue
    [row, column, phrase] = listing.split_n(':', 3) else panic("a place and a phrase")
    source = text.lines()[(row.to_int() else panic("a line")) - 1].char_list()
    first_word = phrase.trim().split_in(ascii_set(" -/"))[0].char_list()
    at = (column.to_int() else panic("a column")) - 1
    expect source[at..at + first_word.size] == first_word
  }
}

test "any text can be checked, and any glossary is read or refused" (text: Text) {
  _ = report_on(text, name: each("a.md", "a.txt"))
  _ = glossary.parse("{each("", "prefer:", "ban:", "abbreviation: A =")}{text}") catch _ { return }
}
