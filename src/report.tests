import server/scenarios { run_command }
import ./documents { Document }
import ./glossary
import ./helpers/commands { found, with_files }
import ./helpers/reports { report_on }
import ./main

// Gives the kind, text and file of each use that's listed.
fn keys_in(page: Str, rules: Str = "", name: Str = "a.md") -> List<Text> {
  lines =
    main.find([Document { name, text: page }], glossary.parse(rules)).flat_map(section => section)
  lines.filter_map(line => {
    :use(key, _) = line else return none
    "{key.kind.name}|{key.text}|{key.file else "no file"}"
  })
}

test "a use under a majority or a tie is a variant, with the text that's listed" {
  expect keys_in("An email, an email. E-mails.") == ["variant|E-mails|a.md"]
  expect keys_in("A sign\nin, a signin.") == ["variant|sign in|a.md", "variant|signin|a.md"]
}

test "a use's kind is glossary under its advice or its ban" {
  rule = each("prefer: email", "ban: e-mail", "ban: e-mail -> letter")
  expect keys_in("We e-mailed.", rule) == ["glossary|e-mailed|a.md"]
}

test "a long form is a variant, unless the glossary has one" {
  page = "A web service (WS) or a work station (WS)."
  expect keys_in(page) == ["variant|web service|a.md", "variant|work station|a.md"]
  expect keys_in(page, "abbreviation: WS = web service") == ["glossary|work station|a.md"]
}

test "an early use has its own text, and an undefined one has its abbreviation and no file" {
  rules = each("", "abbreviation: SSO = single sign-on")
  expect keys_in("Two SSOs. A single sign-on (SSO).", rules) == ["early|SSOs|a.md"]
  expect keys_in("Two SSOs. An SSO.", rules) == ["undefined|SSO|no file"]
}

test "a file has the name that's listed, less a leading dot and slash" {
  expect keys_in("A bug.", "ban: bug", "./d/a\nb.md") == ["glossary|bug|d/a\u{fffd}b.md"]
}

test "advice keeps the glossary's final dot" with scenarios {
  with_files([("g.txt", "ban: ie -> i.e.\n"), ("a.md", "Pick one, ie the first.\n")], () => {
    expect run_command("-g g.txt a.md") == found("""
      Use "i.e." (glossary)
           1  ie
                a.md:1:11: ie
      """)
  })
}

// Each way for the glossary to give advice. "$" and "%" are where it may write a final dot.
table Advice  | rules: Str                            | page: Str                                     | line: Str {
  preferred   | "prefer: e.g$"                        | "See E.G. or e.g. this."                      | `Use "e.g$" (glossary)`
  either      | "prefer: Ph.D$, ph.d%"                | "A PH.D. or a Ph.D."                          | `Use "Ph.D$" or "ph.d%" (glossary)`
  replacement | "ban: et cetera% -> etc$"             | "Oil, etc., et cetera."                       | `Use "etc$" (glossary)`
  respelled   | "ban: Etc% -> etc$"                   | "Oil, Etc."                                   | `Use "etc$" (glossary)`
  short_form  | "abbreviation: U.S$ = United States%" | "The u.s."                                    | `Use "U.S$" (glossary)`
  long_form   | "abbreviation: AI% = Acme Inc$"       | "An idea (AI)."                               | `AI is spelled out inconsistently. Use "Acme Inc$" (glossary)`
  majority    | "prefer: Acme Inc$"                   | "Acme Inc (AI), Acme Inc (AI), an idea (AI)." | `AI is spelled out inconsistently. Use "Acme Inc$" (majority)`
}

test "advice is written as the glossary has it, and a final dot changes nothing else" {
  advice = each(Advice.all)
  dots = (each("", "."), each("", "."))
  (first, rest) = report_with(advice, dots).cut('\n')
  expect first == with_dots(advice.line, dots)
  expect rest == report_with(advice, ("", "")).cut('\n').1
}

fn with_dots(text: Str, dots: (Str, Str)) -> Text { text.replace("$", dots.0).replace("%", dots.1) }

fn report_with(advice: Advice, dots: (Str, Str)) -> Text {
  report_on(advice.page, with_dots(advice.rules, dots))
}

test "a use that could be either of two tied spellings has its own row, and isn't listed" {
  page = "Widgets work.\nAdd the Widgets, or add the widgets.\n"
  expect report_on(page) == """
    No winner: "Widgets" and "widgets" are tied
         1  Widgets
              a.md:2:9: Widgets
         1  Widgets or widgets
         1  widgets
              a.md:2:29: widgets

    """
}
