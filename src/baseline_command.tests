// These tests run the real main with a baseline, on a simulated machine.
import server/scenarios {
  CommandResult, check_all_or_nothing, check_concurrent, main_host, read_file, read_file_bytes,
  run_command, write_file,
}
import shlex
import ./helpers/commands { found, passed, refused, with_files }

test "uses beyond a line's count are all listed, and accepted ones still count" with scenarios {
  base =
    "2 variant \"sign in\" a.md\r\n\r\n1 variant \"signin\" a.md\r\n1 variant \"e-mail\" b.md\r\n"
  with_files(
    [
      ("base", base),
      ("a.md", "We sign in, you sign in, they sign in.\nThe signin is slow.\n"),
      (
        "b.md",
        "One sign-in, two sign-ins, my sign-in, your sign-in, our signin.\nSend email, get email, keep e-mail.\n",
      ),
    ],
    () => {
      expect run_command("-b base a.md b.md") == found(
        """
          Use "sign-in" (majority)
               4  sign-in
               3  sign in
                    a.md:1:4: sign in (2 of 3 accepted)
                    a.md:1:17: sign in (2 of 3 accepted)
                    a.md:1:31: sign in (2 of 3 accepted)
               2  signin
                    b.md:1:58: signin
          """,
        "2 accepted, 0 no longer found",
      )
      expect read_file("base") == base
    },
  )
}

test "a use that's accepted as one kind is listed as another" with scenarios {
  with_files(
    [
      ("glossary.txt", "prefer: email\n"),
      ("base", "1 undefined \"SSO\"\n1 variant \"e-mail\" a.md\n"),
      (
        "a.md",
        "Send email, get email, keep e-mail.\nUse SSO now. It means single sign-on (SSO).\n",
      ),
    ],
    () => {
      expect run_command("-g glossary.txt -b base a.md") == found(
        """
          Use "email" (glossary)
               2  email
               1  e-mail
                    a.md:1:29: e-mail

          SSO is used before it's spelled out, at a.md:2:23
                    a.md:2:5: SSO
          """,
        "0 accepted, 2 no longer found",
      )
    },
  )
}

test "accepted uses still vote" with scenarios {
  with_files(
    [
      ("base", "2 variant \"e-mail\" a.md\n"),
      ("a.md", "Send email, get email.\nKeep e-mail, drop e-mail.\n"),
    ],
    () => {
      expect run_command("-b base a.md") == found(
        """
          No winner: "e-mail" and "email" are tied
               2  e-mail
               2  email
                    a.md:1:6: email
                    a.md:1:17: email
          """,
        "2 accepted, 0 no longer found",
      )
    },
  )
}

test "a renamed file's uses are new, but an undefined abbreviation may be anywhere" with scenarios {
  with_files(
    [
      ("rules", "ban: bug"),
      ("base", "1 undefined \"API\"\n1 glossary \"bug\" a.md\n"),
      ("b.md", "A bug in the APIs, and in the API."),
    ],
    () => {
      expect run_command("-g rules -b base b.md") == found(
        """
          Banned by the glossary
               1  bug
                    b.md:1:3: bug
          """,
        "1 accepted, 1 no longer found",
      )
    },
  )
}

test "a line's count covers every finding that lists its text" with scenarios {
  page = "A web service (WS), a web service (WS), a work station (WS).\nMy workstation, your workstation."
  with_files([("a.md", page), ("base", "1 variant \"work station\" a.md")], () => {
    expect run_command("-b base a.md").stdout.count("work station (1 of 2 accepted)\n") == 2
    write_file("base", "2 variant \"work station\" a.md")
    expect run_command("-b base a.md") == passed("2 accepted, 0 no longer found")
  })
}

test "a shortfall doesn't fail the check, however large it is" with scenarios {
  most = Int.max_value()
  with_files([("base", "{most} variant \"Web\" stdin\n{most} early \"SSO\" a.md\n")], () => {
    expect run_command("-b base", input: "a Web, web, web")
      == passed("1 accepted, 18446744073709551613 no longer found")
  })
}

test "the baseline is never read as a document" with scenarios {
  with_files(
    [
      ("d/rules.txt", "ban: bug"),
      ("d/base.txt", "1 glossary \"bug\" d/a.md"),
      ("d/a.md", "A bug."),
    ],
    () => {
      expect run_command("-g d/rules.txt -b ./d/base.txt {each("d", "d/a.md d/base.txt")}")
        == passed("1 accepted, 0 no longer found")
      expect run_command("-b d/base.txt d/base.txt")
        == refused("there's nothing to check but the baseline")
      expect run_command("-g d/rules.txt -b d/base.txt d/base.txt d/rules.txt")
        == refused("there's nothing to check but the glossary or the baseline")
    },
  )
}

test "a baseline that's wrong or can't be read stops the check" with scenarios {
  (base, message) = each(
    (
      "\n# Start\n".bytes,
      `base:2: expected COUNT early|glossary|variant "TEXT" FILE, or 1 undefined "TEXT"`,
    ),
    (`0 early "SSO" a.md`.bytes, "base:1: the count is below 1"),
    (
      "1 undefined \"A\"\n\n1 undefined \"A\"".bytes,
      "base:3: line 1 has the same kind, text and file",
    ),
    ([u8(0xff)][..], "\"base\": it isn't UTF-8 text"),
  )

  with_files([("base", base), ("a.md", "a Web, web, web")], () => {
    expect run_command("-b base a.md {each("", "--accept", "--prune")}") == refused(message)
    expect read_file_bytes("base") == base
  })
}

test "a baseline that's missing stops the check" with scenarios {
  with_files([("a.md", "a Web, web, web")], () => {
    expect run_command("-b base a.md {each("", "--prune")}")
      == refused("\"base\": no such file or folder")
    expect read_file("base") is none
  })
}

test "what's accepted passes, and still does when it has moved" with scenarios {
  with_files(
    [
      ("glossary.txt", "ban: whitelist -> allowlist\n"),
      ("manual/a.md", "Use SSO to sign in, or sign in by hand.\n"),
      (
        "manual/b c.md",
        "With single sign-on (SSO), the sign-in is whitelisted.\n"
          + "Each sign-in calls the API, and the API logs the sign-in.\n",
      ),
    ],
    () => {
      expect run_command("-g glossary.txt -b manual/accepted.txt --accept manual")
        == passed("5 accepted, 0 no longer found")
      expect read_file("manual/accepted.txt") == """
        1 undefined "API"
        1 early "SSO" manual/a.md
        2 variant "sign in" manual/a.md
        1 glossary "whitelisted" manual/b c.md

        """

      write_file(
        "manual/a.md",
        "# Start\n\nThe APIs are ready. Use SSO to sign\nin, or sign in\nby hand.\n",
      )
      expect run_command("-g glossary.txt --baseline manual/accepted.txt ./manual")
        == passed("5 accepted, 0 no longer found")
    },
  )
}

test "accepting replaces every line, and may leave none" with scenarios {
  with_files([("base", "5 variant \"Web\" stdin\n1 undefined \"API\"\n")], () => {
    expect run_command("-b base --accept", input: "a Web, web, web")
      == passed("1 accepted, 0 no longer found")
    expect read_file("base") == "1 variant \"Web\" stdin\n"
    expect run_command("-b base --accept", input: "a web")
      == passed("0 accepted, 0 no longer found")
    expect read_file("base") == ""
  })
}

test "pruning lowers and drops lines, so a mistake that returns is listed" with scenarios {
  with_files(
    [
      ("glossary.txt", "ban: whitelist -> allowlist\n"),
      ("base", "3 glossary \"whitelist\" a.md\n1 glossary \"whitelist\" gone.md\n"),
      ("a.md", "Edit the whitelist.\nThen read the white list.\n"),
    ],
    () => {
      expect run_command("-g glossary.txt -b base --prune a.md") == found(
        """
          Use "allowlist" (glossary)
               1  white list
                    a.md:2:15: white list
               1  whitelist
          """,
        "1 accepted, 0 no longer found",
      )

      // Pruning again doesn't raise the count.
      write_file("a.md", "Edit the whitelist.\nThen read the whitelist.\n")
      expect run_command("-g glossary.txt -b base a.md {each("", "--prune")}") == found(
        """
          Use "allowlist" (glossary)
               2  whitelist
                    a.md:1:10: whitelist (1 of 2 accepted)
                    a.md:2:15: whitelist (1 of 2 accepted)
          """,
        "0 accepted, 0 no longer found",
      )
      expect read_file("base") == "1 glossary \"whitelist\" a.md\n"
    },
  )
}

test "a chapter or the glossary isn't overwritten by mistake" with scenarios {
  with_files([("a.md", "# Start\n"), ("b.md", "Send email, keep e-mail.\n"), ("rules", "")], () => {
    result = run_command("--accept -b a.md {each("b.md", "a.md")}")
    expect result.exit_code == 2 and result.stdout == ""
    expect result.stderr.starts_with("terms: a.md:1: expected")
    expect read_file("a.md") == "# Start\n"

    expect run_command("--accept -g rules -b ./rules b.md")
      == refused("the baseline can't also be the glossary")
    expect read_file("rules") == ""
  })
}

test "accepting and pruning need a baseline, and can't be combined" with scenarios {
  (options, message) = each(
    ("--accept", "--accept and --prune need a --baseline"),
    ("--prune", "--accept and --prune need a --baseline"),
    ("-b base --accept --prune", "--accept and --prune can't be used together"),
  )

  with_files([("a.md", "a Web, web, web"), ("base", "\n")], () => {
    result = run_command("{options} a.md")
    expect result.exit_code == 2 and result.stdout == "" and result.stderr.contains(message)
    expect read_file("base") == "\n"
  })
}

test "a second baseline or glossary is refused, and nothing is written" with scenarios {
  (options, name) = each(
    ("-b base -b new", "--baseline"),
    ("--baseline=new -b base", "--baseline"),
    ("-b base -g rules --glossary rules", "--glossary"),
  )

  with_files([("a.md", "a Web, web, web"), ("base", "\n"), ("rules", "")], () => {
    expect run_command("{options} {each("", "--accept", "--prune")} a.md")
      == refused("{name} was given twice (see --help)")
    expect read_file("base") == "\n" and read_file("new") is none
  })
}

test "a flag may be given twice" with scenarios {
  with_files([("a.md", "a Web, web, web")], () => {
    expect run_command("-i -i -b base --accept --accept a.md")
      == passed("0 accepted, 0 no longer found")
  })
}

test "a document or a glossary that can't be read leaves the baseline as it was" with scenarios {
  with_files([("a.md", "a Web, web, web"), ("base", "1 undefined \"API\"")], () => {
    expect run_command("-b base {each("--accept", "--prune")} a.md {each("x", "-g x")}")
      == refused("\"x\": no such file or folder")
    expect read_file("base") == "1 undefined \"API\""
  })
}

test "a baseline that can't be written stops the check" with scenarios {
  with_files([("a.md", "a Web, web, a bug"), ("base", "5 variant \"Web\" a.md")], () => {
    expect run_command("-b x/base --accept a.md") == refused("\"x/base\": no such file or folder")
    main_host().edit_disk(disk => { disk.free_bytes = 0 })
    expect run_command("-b base {each("--accept", "--prune")} a.md")
      == refused("\"base\": the disk is full")
    expect read_file("base") == "5 variant \"Web\" a.md"
  })
}

test "straight after accepting, the check passes, whatever the files are called" with scenarios {
  name = each(
    " a.md",
    "a.md ",
    " ",
    `a "b".md`,
    "a\n1 early \"x\" b",
    "a.md\r",
    "a\t.md",
    "a\u{202e}.md",
    "\u{feff}",
    "é\\n",
    "-a",
    "a:1:1: b",
    "stdin",
  )

  with_files(
    [(name, "An SSO, a Web."), ("a\u{7}.md", "A Web, web, web, web. Single sign-on (SSO).")],
    () => {
      paths = shlex.join(["{each("./", "././", ".//")}{name}", "a\u{7}.md"])
      expect run_command("-b base --accept {paths}") == passed("3 accepted, 0 no longer found")
      expect run_command("-b base {paths}") == passed("3 accepted, 0 no longer found")
    },
  )
}

// The baseline has the banned word, so it would be listed if it were read as a document.
fn with_manual(scene: fn()) {
  with_files(
    [
      ("rules", "ban: bug"),
      ("d/a.md", "A bug."),
      ("d/b.md", "A bug, and a bug."),
      ("d/base.txt", "3 glossary \"bug\" d/a.md\n3 glossary \"bug\" d/b.md\n"),
    ],
    scene,
  )
}

test "the baseline is written whole or not at all" with scenarios {
  set_time_limit(120s)
  options = each("-b d/base.txt --accept", "-b d/base.txt --prune", "-b d/new.txt --accept")
  with_manual(() => check_all_or_nothing("-g rules {options} d"))
}

test "runs that write one baseline take turns, and none reads it as a document" with scenarios {
  (first, second) = each(
    ("--prune d", "--prune d/a.md"),
    ("--prune d/a.md", "--accept d"),
    ("--accept d", "--accept d/b.md"),
    ("d", "--prune d"),
  )

  options = "-g rules -b d/base.txt"
  with_manual(() => check_concurrent("{options} {first}", "{options} {second}"))
}
