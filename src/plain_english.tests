// Checks when spaced words that include a common word are a use of a term.
import server/scenarios { CommandResult, run_command }
import ./helpers/commands { found, with_files }

test "plain English isn't taken for a misspelled word" with scenarios {
  page = "Logs are a help, and tests are a must in this area.\n"
    + "Stop the process or thread on each processor.\nIt is not able to do notable work.\n"
  with_files([("a.md", page)], () => { expect run_command("a.md") == CommandResult {} })
}

test "set up, can not and a phrase that's also hyphenated still compete" with scenarios {
  page = "Run the setup, check the setup, then set up the rest.\n"
    + "You cannot stop, cannot wait and can not leave.\n"
    + "It comes as-is, stays as-is and goes as is.\n"
  with_files([("a.md", page)], () => {
    expect run_command("a.md") == found("""
      Use "setup" (majority)
           2  setup
           1  set up
                a.md:1:38: set up

      Use "cannot" (majority)
           2  cannot
           1  can not
                a.md:2:34: can not

      Use "as-is" (majority)
           2  as-is
           1  as is
                a.md:3:38: as is
      """)
  })
}

test "a glossary rule finds a phrase of common words" with scenarios {
  page = "Logs are a help in this area, but not any more.\n"
  with_files([("rules", "prefer: anymore\n"), ("a.md", page)], () => {
    expect run_command("-g rules a.md") == found("""
      Use "anymore" (glossary)
           1  any more
                a.md:1:39: any more
      """)
  })
}
