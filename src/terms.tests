import ./summaries

fn groups(text: Str) -> List<Text> {
  find_groups(prose.read_words(text)).map(group => summaries.counts(group))
}

test "spacing, hyphens and capitals make variants" {
  expect groups("we sign in, sign-in, signin, sign-in and signIn")
    == ["sign-in 2, sign in 1, signIn 1, signin 1"]
  expect groups("an Éclair, an éclair, an éclair") == ["éclair 2, Éclair 1"]
}

test "consistent prose has no groups" {
  expect groups(each("", "...", "Sign-in works. Use sign-in, then sign out.")) == []
}

test "a phrase goes on across a line break, but not across punctuation or a paragraph" {
  expect groups("a signin, sign\nin, sign-\nin, sign in") == ["sign in 2, sign-in 1, signin 1"]
  expect groups("a signin, sign, in, sign\n\nin, sign/in") == []
}

test "the longest phrase takes its words from the shorter ones" {
  expect groups("a single-sign-on, single sign on, single sign on, sign-on, signon, signon")
    == ["single sign on 2, single-sign-on 1", "signon 2, sign-on 1"]
}

test "a compound that has no rival hides nothing" {
  expect groups("on GitHub, on GitHub, a Github-hosted runner") == ["GitHub 2, Github 1"]
}

test "numbers aren't run together" {
  expect groups("steps 1-2, 1 2 and 12, v1 2 and v12") == []
  expect groups("in UTF-8, UTF-8 or UTF8") == ["UTF-8 2, UTF8 1"]
}

test "a use with an ending counts under its spelling" {
  expect groups("the sign-ins, sign-in's, signin, sign ins") == ["sign-in 2, sign in 1, signin 1"]
  expect groups("we e-mailed, emailing, email") == ["email 2, e-mail 1"]
  expect groups("the sub-queries, a subquery, a subquery") == ["subquery 2, sub-query 1"]
}

test "an ending alone is no variant" {
  expect groups("a sign-in, sign-ins, a file, files, filed, an API, APIs") == []
}

test "an acronym keeps its S" {
  expect groups("use HTTP, HTTPS, HTTPS or https") == ["HTTPS 2, https 1"]
}
