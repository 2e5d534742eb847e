// These tests run the real main on a simulated machine.
import server/scenarios { CommandResult, run_command }
import ./helpers/commands { found, refused, with_files }
import ./helpers/reports { report_on }

test "each group has its counts, and the place of each minority use" with scenarios {
  with_files(
    [
      ("ann.md", "Sign-in is by e-mail.\nThe sign-in page opens.\n"),
      ("bob.md", "After you sign\nin, check your email. Signin is free. So is sign-in."),
    ],
    () => {
      expect run_command("ann.md bob.md") == found("""
        Use "sign-in" (majority)
             3  sign-in
             1  sign in
                  bob.md:1:11: sign in
             1  signin
                  bob.md:2:23: Signin

        No winner: "e-mail" and "email" are tied
             1  e-mail
                  ann.md:1:15: e-mail
             1  email
                  bob.md:2:16: email
        """)
    },
  )
}

test "consistent documents print nothing, and a phrase doesn't run into the next" with scenarios {
  with_files([("a", "the signin sign"), ("b", "in"), ("empty", "")], () => {
    expect run_command("a b empty") == CommandResult {}
  })
}

test "with no paths, it reads standard input" with scenarios {
  with_files([], () => {
    expect run_command("", input: "a Web, web, web").stdout.contains(" stdin:1:3: Web\n")
    expect run_command("", input: [0xff]) == refused("\"standard input\": it isn't UTF-8 text")
  })
}

test "a document that can't be read stops the check" with scenarios {
  with_files([("a", "a Web, web"), ("binary", [0xff])], () => {
    expect run_command("a x") == refused("\"x\": no such file or folder")
    expect run_command("a binary") == refused("\"binary\": it isn't UTF-8 text")
  })
}

test "a glossary names the winners and the bans" with scenarios {
  with_files(
    [
      ("rules", "prefer: sign-in\nban: whitelist -> allowlist\nban: simply\n"),
      ("a", "Simply signin, and signin again.\nYou're whitelisted on the allowlist."),
    ],
    () => {
      expect run_command("--glossary rules a") == found("""
        Banned by the glossary
             1  Simply
                  a:1:1: Simply

        Use "sign-in" (glossary)
             2  signin
                  a:1:8: signin
                  a:1:20: signin

        Use "allowlist" (glossary)
             1  allowlist
             1  whitelist
                  a:2:8: whitelisted
        """)
    },
  )
}

test "a glossary that's missing or wrong stops the check" with scenarios {
  with_files([("rules", "prefer: sign-in\nprefer: signin\n"), ("a", "")], () => {
    expect run_command("-g x a") == refused("\"x\": no such file or folder")
    expect run_command("-g rules a")
      == refused("rules:2: \"signin\" conflicts with the rule on line 1")
  })
}

test "a second glossary is refused" with scenarios {
  with_files(
    [
      ("company.txt", "ban: whitelist\n"),
      ("team.txt", "ban: simply\n"),
      ("a.md", "Edit the whitelist.\n"),
    ],
    () => {
      result = run_command("-g company.txt -g team.txt a.md")
      expect result.exit_code == 2 and result.stdout == "" and result.stderr.contains("--glossary")
    },
  )
}

test "a line that isn't a rule is refused with its reason" with scenarios {
  (line, reason) = each(
    ("sign-in", `expected "prefer: A", "ban: A", "ban: A -> B" or "abbreviation: A = B"`),
    ("ban: --force", `"--force" isn't words joined by spaces, hyphens or slashes`),
    ("abbreviation: R W = read write", `"R W" isn't a single word`),
  )

  with_files([("rules", "# House style\n{line}\n"), ("a", "")], () => {
    expect run_command("-g rules a") == refused("rules:2: {reason}")
  })
}

const whitelist_rule = "ban: whitelist -> allowlist\n"

test "a banned word is found in a callout's body, but not in code" with scenarios {
  with_files(
    [
      ("rules", whitelist_rule),
      ("a.md", "!!! warning\n\n    Edit the whitelist first.\n\n    Then save the whitelist.\n"),
      (
        "b.md",
        "??? note\n\n    Edit the whitelist.\n\n    ```\n    whitelist add\n    ```\n\n"
          + "Run this.\n\n    whitelist add\n",
      ),
    ],
    () => {
      expect run_command("-g rules a.md") == found("""
        Use "allowlist" (glossary)
             2  whitelist
                  a.md:3:14: whitelist
                  a.md:5:19: whitelist
        """)
      expect run_command("-g rules b.md") == found("""
        Use "allowlist" (glossary)
             1  whitelist
                  b.md:3:14: whitelist
        """)
    },
  )
}

test "a sentence starts in a callout's body, and under a bold line" with scenarios {
  page = "!!! note\n    Widgets work.\n\n:::tip\nWidgets last.\n:::\n\n> [!TIP] Widgets bend.\n\n"
    + "**Before you start**\nWidgets need oil.\n\nThe widgets have a blue tip.\n"
  with_files([("a.md", page)], () => { expect run_command("a.md") == CommandResult {} })
}

test "a capital is excused after a closing brace, and under a picture" with scenarios {
  page =
    "![The main screen](a.png)\nWidgets appear here.\n\n* `parts` \{Array} Widgets to show.\n\n"
      + ":::\{note}\nWidgets work.\n:::\n\n\{% note %}\nWidgets move.\n\{% endnote %}\n\n"
      + "Add widgets, or remove widgets.\nSort the Widgets.\n"
  with_files([("a.md", page)], () => {
    expect run_command("a.md") == found("""
      Use "widgets" (majority)
           6  widgets
           1  Widgets
                a.md:15:10: Widgets
      """)
  })
}

test "a callout's title and the capitals inside its sentences are checked" with scenarios {
  page = "!!! note \"Whitelist rules\"\n    Widgets rust, so oil the Widgets.\n\n"
    + "Keep the widgets with other widgets.\n"
  with_files([("rules", whitelist_rule), ("a.md", page)], () => {
    expect run_command("-g rules a.md") == found("""
      Use "allowlist" (glossary)
           1  whitelist
                a.md:1:11: Whitelist

      Use "widgets" (majority)
           3  widgets
           1  Widgets
                a.md:2:30: Widgets
      """)
  })
}

test "a banned word is found in an MDX component, but not in imports or fenced code"
    with scenarios {
  page = "import Tabs from \"@theme/Tabs\";\nimport Whitelist from \"./parts\";\n\n"
    + "<Tabs>\n\n    Open the tabs and edit the whitelist.\n\n"
    + "    ```\n    whitelist add\n    ```\n\n</Tabs>\n"
  with_files(
    [("g.txt", "ban: whitelist\n"), ("a.mdx", page), ("b.md", "Run it.\n\n    whitelist show\n")],
    () => {
      expect run_command("-g g.txt a.mdx b.md") == found("""
        Banned by the glossary
             1  whitelist
                  a.mdx:6:32: whitelist
        """)
    },
  )
}

test "an MDX comment isn't prose" with scenarios {
  page = "\{/* Edit the\nwhitelist. */}\n\nSave the \{/* whitelist */} whitelist.\n"
  with_files([("glossary.txt", "ban: whitelist\n"), ("a.mdx", page)], () => {
    expect run_command("-g glossary.txt a.mdx") == found("""
      Banned by the glossary
           1  whitelist
                a.mdx:4:28: whitelist
      """)
  })
}

test "a banned word is found in a tab, but not in TOML front matter or code" with scenarios {
  page = "+++\nslug = \"whitelist\"\n+++\n\n"
    + "=== \"Linux\"\n\n    Edit the whitelist.\n\n    ```\n    whitelist add\n    ```\n\n"
    + "??? \"More\"\n\n    Widgets need a whitelist.\n\nThe widgets work.\n\n    whitelist show\n"
  with_files([("g.txt", whitelist_rule), ("a.md", page)], () => {
    expect run_command("-g g.txt a.md") == found("""
      Use "allowlist" (glossary)
           2  whitelist
                a.md:7:14: whitelist
                a.md:15:20: whitelist
      """)
  })
}

test "a fence's marks in <pre> or a comment hide nothing after it" with scenarios {
  page = "<pre>\nx = a + b;\n    ~~~^~~\nwhitelist\n</pre>\n\nEdit the whitelist.\n\n"
    + "<!--\n```\n-->\n\nSave the whitelist.\n\n```\n<pre>\n<!--\n```\n\nRead the whitelist.\n"
  with_files([("glossary.txt", "ban: whitelist\n"), ("a.md", page)], () => {
    expect run_command("-g glossary.txt a.md") == found("""
      Banned by the glossary
           3  whitelist
                a.md:7:10: whitelist
                a.md:13:10: whitelist
                a.md:20:10: whitelist
      """)
  })
}

test "a phrase runs on from a bold line" with scenarios {
  with_files(
    [("rules", "prefer: single sign-on\n"), ("a.md", "**Use single**\nsign on here.\n")],
    () => {
      expect run_command("-g rules a.md") == found("""
        Use "single sign-on" (glossary)
             1  single sign on
                  a.md:1:7: single sign on
        """)
    },
  )
}

test "plain English isn't taken for a misspelled word" with scenarios {
  page = "Logs are a help, and tests are a must in this area.\n"
    + "Stop the process or thread on each processor.\nIt is not able to do notable work.\n"
  with_files([("a.md", page)], () => { expect run_command("a.md") == CommandResult {} })
}

test "set up, can not and a phrase that's also hyphenated still compete" with scenarios {
  page = "Run the setup, check the setup, then set up the rest.\n"
    + "You cannot stop, cannot wait and can not leave.\n"
    + "It comes as-is, stays as-is and goes as is.\n"
  with_files([("a.md", page)], () => {
    expect run_command("a.md") == found("""
      Use "setup" (majority)
           2  setup
           1  set up
                a.md:1:38: set up

      Use "cannot" (majority)
           2  cannot
           1  can not
                a.md:2:34: can not

      Use "as-is" (majority)
           2  as-is
           1  as is
                a.md:3:38: as is
      """)
  })
}

test "a glossary rule finds a phrase of common words" with scenarios {
  page = "Logs are a help in this area, but not any more.\n"
  with_files([("rules", "prefer: anymore\n"), ("a.md", page)], () => {
    expect run_command("-g rules a.md") == found("""
      Use "anymore" (glossary)
           1  any more
                a.md:1:39: any more
      """)
  })
}

test "an ordinary word isn't a short term in capitals with -ed or -ing" with scenarios {
  page = "Active Directory (AD) holds users. We added one to AD, and are adding more.\n"
    + "A personal identification number (PIN) is pinned. Keep it pinned.\nIt was killed.\n"
  with_files([("g.txt", "ban: KILL\n"), ("a.md", page)], () => {
    expect run_command("-g g.txt a.md") == found("""
      Banned by the glossary
           1  kill
                a.md:3:8: killed
      """)
  })
}

test "a ban in small letters finds a capital S, and one in capitals doesn't" with scenarios {
  page = "# KNOWN BUGS\n\nNo bugs are left. Use HTTPS.\n"
  with_files([("g.txt", "ban: bug, HTTP\n"), ("a.md", page)], () => {
    expect run_command("-g g.txt a.md") == found("""
      Banned by the glossary
           2  bug
                a.md:1:9: BUGS
                a.md:3:4: bugs

      HTTPS is never spelled out (1 use)
                a.md:3:23: HTTPS
      """)
  })
}

test "a ban that ends in an acronym passes a longer acronym" with scenarios {
  rules = "ban: plain HTTP\nprefer: HTTP, HTTPS\n"
  with_files(
    [("glossary.txt", rules), ("a.md", "Use plain HTTPS, and never plain HTTP.\n")],
    () => {
      expect run_command("-g glossary.txt a.md") == found("""
        Banned by the glossary
             1  plain HTTP
                  a.md:1:28: plain HTTP
        """)
    },
  )
}

test "a rule covers its phrase with an ending" with scenarios {
  page = "# EMAILS\n\nIt synced, and then crashes.\n"
  with_files([("g.txt", "ban: sync, crash\nprefer: e-mail\n"), ("a.md", page)], () => {
    expect run_command("-g g.txt a.md") == found("""
      Use "e-mail" (glossary)
           1  email
                a.md:1:3: EMAILS

      Banned by the glossary
           1  sync
                a.md:3:4: synced

      Banned by the glossary
           1  crash
                a.md:3:21: crashes
      """)
  })
}

test "a ban finds a longer word in -eed" with scenarios {
  page = "Delivery is guaranteed.\nMemory is freed. Read the feed.\n"
  with_files([("glossary.txt", "ban: guarantee, free, fee\n"), ("a.md", page)], () => {
    expect run_command("-g glossary.txt a.md") == found("""
      Banned by the glossary
           1  guarantee
                a.md:1:13: guaranteed

      Banned by the glossary
           1  free
                a.md:2:11: freed
      """)
  })
}

table Piece   | text: Str {
  sign        | "sign"
  word_in     | "in"
  signins     | "signins"
  capital     | "Sign"
  short       | "SI"
  accent      | "É"
  digit       | "1"
  space       | " "
  indent      | "    "
  newline     | "\n"
  return_key  | "\r"
  hyphen      | "-"
  dot         | "."
  slash       | "/"
  quote       | ">"
  hash        | "#"
  tick        | "`"
  fence       | "```"
  star        | "*"
  open        | "("
  close       | ")"
  open_link   | "["
  close_link  | "]"
  tag         | "<"
  code        | "<code>"
  end_code    | "</code>"
  comment     | "<!--"
  end_comment | "-->"
  entity      | "&"
  semicolon   | ";"
}

test "whatever the markup, each listed place has the word that's reported there" (
  pieces: List<Piece>,
) {
  text = pieces.map(piece => piece.text).join("")
  findings = report_on(text, "prefer: sign-in\nban: sign, in, é, 1")
  for line in findings.lines() {
    listing = line.trim().strip_prefix("a.md:") else continue
    [row, column, phrase] = listing.split_n(':', 3) else panic("a place and a phrase")
    source = text.lines()[(row.to_int() else panic("a line")) - 1].char_list()
    first_word = phrase.trim().split_in(ascii_set(" -/"))[0].char_list()
    at = (column.to_int() else panic("a column")) - 1
    expect source[at..at + first_word.size] == first_word
  }
}

test "any text can be checked, and any glossary is read or refused" (text: Text) {
  _ = report_on(text, name: each("a.md", "a.txt"))
  _ = glossary.parse("{each("", "prefer:", "ban:", "abbreviation: A =")}{text}") catch _ { return }
}
