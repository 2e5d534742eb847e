// Checks what --ignore-case changes in a report, and what it leaves alone.
import server/scenarios { CommandResult, read_file, run_command }
import ./helpers/commands { found, passed, with_files }
import ./helpers/reports { report_on }

test "capitals alone leave nothing to report" with scenarios {
  page = """
    Open a pull request on GitHub. Review the Pull Request on Github.
    Then merge the pull request on GitHub.
    """
  with_files([], () => {
    expect run_command("-i", input: page) == CommandResult {}
    expect run_command("", input: page).exit_code == 1
    expect run_command("--help").stdout.contains("-i, --ignore-case")
  })
}

test "capitals don't split the vote" with scenarios {
  page = """
    Run the web app. Stop the Web app.
    Test the Web app. Ship the web app.
    Run a webapp, test one webapp and ship that webapp.
    """
  with_files([("a.md", page)], () => {
    expect run_command("--ignore-case a.md") == found("""
      Use "web app" (majority)
           4  web app
           3  webapp
                a.md:3:7: webapp
                a.md:3:24: webapp
                a.md:3:45: webapp
      """)
  })
}

test "a row shows its strongest spelling, and lists its uses as they're written" with scenarios {
  with_files(
    [
      ("a.md", "We like JavaScript. We teach JavaScript. We sell Javascript.\n"),
      ("b.md", "We read java-script. We write Java-script.\n"),
    ],
    () => {
      expect run_command("-i a.md b.md") == found("""
        Use "JavaScript" (majority)
             3  JavaScript
             2  java-script
                  b.md:1:9: java-script
                  b.md:1:31: Java-script
        """)
    },
  )
}

test "rows that tie list every use" {
  page = "Send an e-mail. Read the E-mail.\nKeep one email. Drop old emails.\n"
  expect report_on(page, ignore_case: true) == """
    No winner: "e-mail" and "email" are tied
         2  e-mail
              a.md:1:9: e-mail
              a.md:1:26: E-mail
         2  email
              a.md:2:10: email
              a.md:2:26: emails

    """
}

test "a row takes in the uses that could be either of its spellings" {
  page = """
    Re-run the job. Then Re-run the test, and re-run the build.
    Now rerun one job, and rerun one test.
    """
  expect report_on(page, ignore_case: true) == """
    Use "re-run" (majority)
         3  re-run
         2  rerun
              a.md:2:5: rerun
              a.md:2:24: rerun

    """
}

test "a report with no capitals to merge is the same, even in the order of a tie's advice" {
  page = each("E-mail is here. Send email.", "Signin is here. A sign-in, a sign-in.")
  expect report_on(page, ignore_case: true) != ""
  expect report_on(page, ignore_case: true) == report_on(page)
}

test "capitals are ignored in any alphabet" {
  page = each("An Éclair, an éclair.", "A ΟΔΟΣ, a οδος, a Οδος.", "A STRAẞE, a straße.")
  expect report_on(page, ignore_case: true) == ""
  expect report_on(page) != ""
}

test "a phrase that differs only in capitals still takes its words" {
  page = "A Web-log Page, a web-log page, a weblog, a web-log, a weblog, a web-log-page."
  expect report_on(page, ignore_case: true).contains("     2  weblog\n     1  web-log\n")
  expect report_on("A Big Web-Log, a big web-log, a weblog.", ignore_case: true) == ""
}

test "abbreviations are reported as they were" {
  page = "The SSO guide is on the Web. The API guide is on the web.\nTry single sign-on (SSO).\n"
  expect report_on(page, ignore_case: true) == """
    SSO is used before it's spelled out, at a.md:2:5
              a.md:1:5: SSO

    API is never spelled out (1 use)
              a.md:1:34: API

    """
}

test "capitals that go against the glossary are still listed" {
  rules = each("prefer: GitHub", "ban: Github -> GitHub")
  page = "On GitHub, Github, Github, github, git-hub or Git-Hub."
  expect report_on(page, rules, ignore_case: true) == """
    Use "GitHub" (glossary)
         1  GitHub
         2  Github
              a.md:1:12: Github
              a.md:1:20: Github
         2  git-hub
              a.md:1:36: git-hub
              a.md:1:47: Git-Hub
         1  github
              a.md:1:28: github

    """
}

test "a ban lists every use, in one row" {
  expect report_on("Simply go, simply go, SIMPLY go.", "ban: simply", ignore_case: true) == """
    Banned by the glossary
         3  simply
              a.md:1:1: Simply
              a.md:1:12: simply
              a.md:1:23: SIMPLY

    """
}

test "a capital that stands for another term's letter is counted as it was" {
  rules = each("ban: İzmir -> city", "ban: İzmir -> izmir")
  page = "İzmir is a city. İzmir is izmir."
  expect report_on(page, rules, ignore_case: true) == report_on(page, rules)
}

test "a baseline is accepted and pruned by the report that the option gives" with scenarios {
  page = "Use the sign-in page, the sign-in form and the Sign-in box.\nSkip the signin step.\n"
  summary = "1 accepted, 0 no longer found"
  with_files([("a.md", page)], () => {
    expect run_command("-i -b base --accept a.md") == passed(summary)
    expect run_command("-i -b base a.md") == passed(summary)
    expect run_command("-b base a.md") == found(
      """
        Use "sign-in" (majority)
             2  sign-in
             1  Sign-in
                  a.md:1:48: Sign-in
             1  signin
        """,
      summary,
    )

    expect run_command("-b base --accept a.md").exit_code == 0
    expect run_command("-i -b base a.md").stderr == "terms: 1 accepted, 1 no longer found\n"
    expect run_command("-i -b base --prune a.md") == passed(summary)
    expect read_file("base") == "1 variant \"signin\" a.md\n"
  })
}
