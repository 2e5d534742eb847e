test file_name {
  "a.md"        => "a.md"
  "./a.md"      => "a.md"
  "././d/a.md"  => "d/a.md"
  ".//./a.md"   => "a.md"
  "../a.md"     => "../a.md"
  "/d/./a.md"   => "/d/./a.md"
  "./.a.md"     => ".a.md"
  "./ ./a b.md" => " ./a b.md"
}

const sample = """
  1 undefined "API"
  1 early "SSO" manual/a.md
  2 variant "sign in" manual/a.md
  1 glossary "whitelisted" manual/b c.md

  """

test "each line has a count, a kind, a text and perhaps a file" {
  expect parse(sample).counts == Map.of_pairs([
    (Key { kind: :undefined, text: "API", file: none }, 1),
    (Key { kind: :early, text: "SSO", file: "manual/a.md" }, 1),
    (Key { kind: :variant, text: "sign in", file: "manual/a.md" }, 2),
    (Key { kind: :glossary, text: "whitelisted", file: "manual/b c.md" }, 1),
  ])
}

test "blank lines, CRLF, a byte-order mark and a leading dot and slash change nothing" {
  written = each(
    sample.replace("\n", "\r\n"),
    sample.replace("\n", "\n\n \t\r\n"),
    "\u{feff}{sample}",
    sample.trim_end(),
    sample.replace("manual/", "./manual/"),
  )

  expect parse(written).text() == sample
  expect parse(each("", "\n")).text() == ""
}

test "all the rest of a line is the file's name" {
  file = each(" a.md", "a.md ", " ", `a "b" c.md`, `"`, `1 early "x" a.md`, "#", "é\\n")
  line = "3 variant \"e-mail\" {file}\n"
  expect parse(line).count(Key { kind: :variant, text: "e-mail", file }) == 3
  expect parse(line).text() == line
}

test "lines are sorted by file, kind and text, by bytes, with undefined first" {
  sorted = """
    1 undefined "API"
    1 undefined "CLI"
    1 variant "x" !.md
    1 variant "x" 10.md
    1 variant "x" 2.md
    1 variant "x" B.md
    9 early "z" a.md
    8 glossary "y" a.md
    7 variant "Sign in" a.md
    6 variant "sign" a.md
    5 variant "sign in" a.md
    4 variant "sign-in" a.md
    3 variant "été" a.md
    1 early "x" a.md x
    """

  expect parse(sorted.lines().reversed().join("\n")).text() == "{sorted}\n"
}

test "a malformed line is refused, with its number" {
  line = each(
    `# Start`,
    `variant "x" a.md`,
    `one variant "x" a.md`,
    `-1 variant "x" a.md`,
    `+1 variant "x" a.md`,
    `1.5 variant "x" a.md`,
    `9223372036854775808 variant "x" a.md`,
    ` 1 variant "x" a.md`,
    `1  variant "x" a.md`,
    `1 Variant "x" a.md`,
    `1 majority "x" a.md`,
    `1 variant x a.md`,
    `1 variant "x a.md`,
    `1 variant "" a.md`,
    `1 variant "x"a.md`,
    `1 variant "x"`,
    `1 early "x" `,
    `1 glossary "x" ./`,
    `1 undefined "API" a.md`,
    `2 undefined "API"`,
    "1 early \"x\" \r\r",
  )

  expect parse("{sample}\n{line}\n") fails Invalid { line: 6, problem: :malformed }
}

test "a count of 0 is refused" {
  line = each(`0 variant "x" a.md`, `00 early "x" a.md`, `0 undefined "API"`)
  expect parse(line) fails Invalid { line: 1, problem: :count_below_one }
}

test "two lines for one kind, text and file are refused" {
  (line, other) = each(
    (`1 undefined "API"`, 1),
    (`5 variant "sign in" manual/a.md`, 3),
    (`1 early "SSO" ./manual/a.md`, 2),
  )

  expect parse("{sample}{line}") fails Invalid { line: 5, problem: :repeats(other) }
}

test "any text is refused, or is read and can be written back" (text: Text) {
  read = parse("{each("", "1 early \"", "1 early \"x\" ")}{text}") catch _ { return }
  expect parse(read.text()) == read
}
