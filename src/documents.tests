// Checks which files are read, and in what order.
import server/scenarios { CommandResult, run_command }
import ./helpers/commands { found, refused, with_files }

test "a folder's Markdown and text files are read, but not hidden files or the glossary"
    with scenarios {
  with_files(
    [
      ("docs/b/two.TXT", "    an email"),
      ("docs/a.md", "an email\n\n    an email in code"),
      ("docs/app.js", "an email"),
      ("docs/.drafts/c.md", "an email"),
      ("docs/rules.txt", "prefer: e-mail\nban: email"),
    ],
    () => {
      expect run_command("-g docs/rules.txt docs/") == found("""
        Use "e-mail" (glossary)
             2  email
                  docs/a.md:1:4: email
                  docs/b/two.TXT:1:8: email
        """)
    },
  )
}

test "a folder's chapter 2 is read before its chapter 10" with scenarios {
  with_files(
    [
      ("book/1-intro.md", "Welcome.\n"),
      ("book/2-start.md", "Single sign-on (SSO) is here.\n"),
      ("book/10-setup.md", "Use SSO.\n"),
    ],
    () => {
      expect run_command("book") == CommandResult {}
      expect run_command("book/10-setup.md book/2-start.md").stdout.contains("used before")
    },
  )
}

// These run together into names. Some sort just before the digits, and some just after.
table NamePart    | text: Str {
  zero            | "0"
  one             | "1"
  two             | "2"
  ten             | "10"
  huge            | "99999999999999999999"
  hyphen          | "-"
  dot             | "a."
  colon           | ":"
  letter          | "é"
  folder          | "a/"
  numbered_folder | "2/"
}

type Name = List<NamePart> where it.size <= 5

// Gives every number the same width, so that they sort as their characters do.
fn padded(path: Str) -> Text {
  path.char_list()
    .chunks_by(c => c.is_digit())
    .map(run => Text.from_chars(run).pad_start(if run[0].is_digit() { 100 } else { 0 }, '0'))
    .join("")
}

test "a folder's paths are read in order of their numbers, and then of their characters" (
  names: List<Name>,
) with scenarios {
  var paths: List<Text> = ["d/x.md"]
  for name in names.first_items(12) {
    paths.push_unique("d/{name.map(piece => piece.text).join("")}x.md")
  }

  with_files(paths.map(path => (path[..], "bug".bytes)) + [("rules", "ban: bug".bytes)], () => {
    expect run_command("-g rules d").stdout.lines()[2..].map(line => copy line.trim())
      == paths.sorted_by(path => (padded(path), path)).map(path => "{path}:1:1: bug")
  })
}

test "a file that's named twice is counted once" with scenarios {
  with_files([("docs/a.md", "an email"), ("docs/b.md", "an e-mail")], () => {
    expect run_command("docs docs/a.md ./docs/a.md") == run_command("docs")
    expect run_command("docs").stdout.starts_with("No winner")
  })
}

test "a folder with no documents stops the check" with scenarios {
  with_files([("docs/app.js", "")], () => {
    expect run_command("docs") == refused("docs has no Markdown or text files")
  })
}

test "it's an error if the only file to check is the glossary" with scenarios {
  with_files([("docs/rules.txt", "ban: simply"), ("docs/guide.rst", "Simply do it.")], () => {
    expect run_command("-g docs/rules.txt {each("docs", "docs/rules.txt")}")
      == refused("there's nothing to check but the glossary")
  })
}
