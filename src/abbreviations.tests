import server/scenarios { run_command }
import ./helpers/commands { found, with_files }
import ./helpers/reports { report_on }
import ./helpers/summaries

fn problems(text: Str, rules: Str = "") -> List<Text> {
  words = prose.read_words(text)
  style = glossary.parse(rules)
  find_problems(words, style, Lexicon.of(words, style)).map(finding => {
    details = match finding.problem {
      :used_early(uses, place) => "on {uses.map(word => word.place.line)} before {place.line}"
      :never_spelled_out(first, count) => "never, {count} from {first.place.line}"
      :spelled_out_differently(group) => summaries.counts(group)
    }

    "{finding.abbreviation}: {details}"
  })
}

test "an abbreviation that's spelled out first is fine" {
  expect problems(
    each("Use single sign-on (SSO). SSO works.", "Use SSO (single sign-on). SSO works.")
  ) == []
}

test "each use before the first definition is listed, whatever its ending" {
  expect problems("Two VMs,\na VM's disk,\nvirtual machines (VMs),\na VM,\na virtual machine (VM)")
    == ["VM: on [1, 2] before 3"]
  expect problems("# IoT\nThe Internet of Things (IoT)") == ["IoT: on [1] before 2"]
}

test "a long form may have a plural possessive" {
  expect problems("The Workers' Compensation Board (WCB) pays. Ask the WCB.") == []
}

test "an abbreviation that's never spelled out is reported once" {
  expect problems("a b\nan API, two APIs") == ["API: never, 2 from 2"]
}

test "other capitals needn't be spelled out" {
  expect problems("# FAQ\n\nNOTE: do NOT STOP at part IV of GitHub's README, or stop on UTF8.")
    == []
}

test "a sentence's first capital doesn't make a new abbreviation" {
  expect problems("We ship on iOS. IOS is fine.") == []
  expect problems("MRNA is fine.", each("prefer: mRNA", "abbreviation: mRNA = messenger RNA")) == []
}

test "different long forms compete" {
  expect problems(
    "a content management system (CMS), CMS (case management system), case management systems (CMS)"
  ) == ["CMS: case management system 2, content management system 1"]
}

test "variants of one long form don't" {
  expect problems("Single Sign-On (SSO) is single sign\non (SSO), or single sign-ons (SSOs).") == []
}

test "the word before a long form doesn't make another way to spell it out" {
  expect problems("Set a time to live (TTL). Later, the time to live (TTL) ends.") == []
  expect problems("We sell text-to-speech (TTS). Try text-to-speech (TTS).") == []
}

test "the glossary's long form outranks the majority's" {
  rules = "abbreviation: CMS = content management system"
  expect problems("a case management system (CMS), case management system (CMS)", rules)
    == ["CMS: case management system 2"]
  expect problems("Content-management systems (CMS)", rules) == []
}

test "the glossary's long form decides before a ban on one of its words" {
  page = "a main node (MN), main node (MN), master node (MN)"
  expect problems(page, "abbreviation: MN = master node\nban: master")
    == ["MN: master node 1, main node 2"]
}

test "a longer preferred phrase protects a long form from a ban, but only from inside it" {
  page = "a chess master node (MN), chess master node (MN), main node (MN)"
  expect problems(page, "ban: master\nprefer: master node") == ["MN: master node 2, main node 1"]
  expect problems(page, "ban: master\nprefer: chess master") == ["MN: main node 1, master node 2"]
}

test "a way of spelling out is banned if any of its variants is" {
  expect problems("a masternode (MN), master node (MN), main node (MN)", "ban: master")
    == ["MN: main node 1, masternode 2"]
}

test "a long form takes each preferred spelling in it, and keeps its endings" {
  page = "an Emailed set up sub-queries (ESSQ), easy soft sales quota (ESSQ)"
  expect problems(page, "prefer: e-mail, setup, set up\nban: sub-query -> subquery")
    == ["ESSQ: e-mailed set up subqueries 1, easy soft sales quota 1"]
}

test "the glossary can give an abbreviation that the letters wouldn't" {
  rules = "abbreviation: K8s = Kubernetes"
  expect problems("on K8s,\non Kubernetes (K8s)", rules) == ["K8s: on [1] before 2"]
  expect problems("on K8s", rules) == ["K8s: never, 1 from 1"]
}

test "the glossary's abbreviation takes an ending, however few capitals it has" {
  expect problems("on K8s's nodes", "abbreviation: K8s = Kubernetes") == ["K8s: never, 1 from 1"]
  expect problems("As it is", "abbreviation: A = ampere") == []
}

test "an abbreviation that the glossary prefers needn't be spelled out" {
  expect problems("an API", "prefer: API") == []
}

test "abbreviations are followed through the documents in the order given" with scenarios {
  with_files(
    [
      ("a", "The CMS has an API."),
      ("b", "A content management system (CMS)\nisn't a CMS (case management system)."),
    ],
    () => {
      expect run_command("a b") == found("""
        CMS is used before it's spelled out, at b:1:3
                  a:1:5: CMS

        CMS is spelled out inconsistently. No winner: "case management system" and "content management system" are tied
             1  case management system
                  b:2:14: case management system
             1  content management system
                  b:1:3: content management system

        API is never spelled out (1 use)
                  a:1:16: API
        """)
      expect not run_command("b a").stdout.contains("used before")
    },
  )
}

test "a banned long form isn't advised" with scenarios {
  page = "Start the master node (MN). Stop the master node (MN).\nCheck the main node (MN).\n"
  with_files([("glossary.txt", "ban: master node -> main node\n"), ("a.md", page)], () => {
    expect run_command("-g glossary.txt a.md") == found("""
      Use "main node" (glossary)
           1  main node
           2  master node
                a.md:1:11: master node
                a.md:1:38: master node

      MN is spelled out inconsistently. Use "main node" (glossary)
           1  main node
           2  master node
                a.md:1:11: master node
                a.md:1:38: master node
      """)
  })
}

test "a long form is advised in the glossary's spelling" with scenarios {
  page = "Use single signon (SSO), single sign-on (SSO) or single sign-on (SSO).\n"
    + "Never same sign-on (SSO).\n"
  with_files([("glossary.txt", "prefer: single sign-on\n"), ("a.md", page)], () => {
    expect run_command("-g glossary.txt a.md") == found("""
      Use "single sign-on" (glossary)
           2  single sign-on
           1  single signon
                a.md:1:5: single signon

      SSO is spelled out inconsistently. Use "single sign-on" (majority)
           3  single sign-on
           1  same sign-on
                a.md:2:7: same sign-on
      """)
  })
}

test "a long form, a comma and \"or\" spell out an abbreviation of its initials" with scenarios {
  page =
    "SSO is new. Use single sign-on, or SSO, at work. SSO is quick.\n" + "Use the client, or CLI.\n"
  with_files([("a.md", page)], () => {
    expect run_command("a.md") == found("""
      SSO is used before it's spelled out, at a.md:1:17
                a.md:1:1: SSO

      CLI is never spelled out (1 use)
                a.md:2:20: CLI
      """)
  })
}

test "long forms may tie above a banned one, and a short word in -eed makes another way" {
  page =
    "Use the master node (MN), the master node (MN), the main node (MN) or the major node (MN).\n"
      + "Read the data feed (DF), and pay the data fee (DF).\n"
  expect report_on(page, "ban: master\n") == """
    Banned by the glossary
         2  master
              a.md:1:9: master
              a.md:1:31: master

    MN is spelled out inconsistently. No winner: "main node" and "major node" are tied
         2  master node
              a.md:1:9: master node
              a.md:1:31: master node
         1  main node
              a.md:1:53: main node
         1  major node
              a.md:1:75: major node

    DF is spelled out inconsistently. No winner: "data fee" and "data feed" are tied
         1  data fee
              a.md:2:38: data fee
         1  data feed
              a.md:2:10: data feed

    """
}
