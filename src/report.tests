import ./documents { Document }
import ./glossary
import ./main

// Gives the kind, text and file of each use that's listed.
fn keys_in(page: Str, rules: Str = "", name: Str = "a.md") -> List<Text> {
  lines =
    main.find([Document { name, text: page }], glossary.parse(rules)).flat_map(section => section)
  lines.filter_map(line => {
    :use(key, _) = line else return none
    "{key.kind.name}|{key.text}|{key.file else "no file"}"
  })
}

test "a use under a majority or a tie is a variant, with the text that's listed" {
  expect keys_in("An email, an email. E-mails.") == ["variant|E-mails|a.md"]
  expect keys_in("A sign\nin, a signin.") == ["variant|sign in|a.md", "variant|signin|a.md"]
}

test "a use's kind is glossary under its advice or its ban" {
  rule = each("prefer: email", "ban: e-mail", "ban: e-mail -> letter")
  expect keys_in("We e-mailed.", rule) == ["glossary|e-mailed|a.md"]
}

test "a long form is a variant, unless the glossary has one" {
  page = "A web service (WS) or a work station (WS)."
  expect keys_in(page) == ["variant|web service|a.md", "variant|work station|a.md"]
  expect keys_in(page, "abbreviation: WS = web service") == ["glossary|work station|a.md"]
}

test "an early use has its own text, and an undefined one has its abbreviation and no file" {
  rules = each("", "abbreviation: SSO = single sign-on")
  expect keys_in("Two SSOs. A single sign-on (SSO).", rules) == ["early|SSOs|a.md"]
  expect keys_in("Two SSOs. An SSO.", rules) == ["undefined|SSO|no file"]
}

test "a file has the name that's listed, less a leading dot and slash" {
  expect keys_in("A bug.", "ban: bug", "./d/a\nb.md") == ["glossary|bug|d/a\u{fffd}b.md"]
}
