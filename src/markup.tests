import ./helpers/reports { report_on }
import ./prose

// Returns the words that are read, with "/" where a sentence starts and "," where a phrase ends.
fn read(text: Str, format: Format = :markdown) -> Text {
  prose.read_words(text, format: format)
    .map(word => {
      before = if word.starts_sentence {
        "/"
      } else if word.joint == :stop {
        ","
      } else {
        word.joint.text
      }

      "{before}{word.text}"
    })
    .join("")
}

test "fenced code is skipped, up to a fence that's as long" {
  expect read("a\n````sh\nb\n```\n~~~~\nc\n````\nd\n- ~~~\n  e\n  ~~~\nf") == "/a/d/f"
}

test "a quotation or a list item in fenced code doesn't close it" {
  expect read("```md\n{each("> ", "- ")}```\na\n```\nb") == "/b"
}

test "a fence that's left open ends with its quotation or its list item" {
  expect read(each("> ```\n> a\n\nb", "- ```\n  a\n\nb", "1. ```\n   a\n2. b")) == "/b"
}

test "a list item's fence still closes if its code or its closing marks aren't indented" {
  expect read("1.  a\n    ```\nb\n\n- c\n    ```\nd") == "/a/d"
  expect read("- a\n  ```\n  b\n```\nc") == "/a/c"
}

test "tildes under a plain heading don't hide the rest" {
  expect read("a\n~~~~\nb", :plain) == "/a/b"
}

test "indented code is skipped, but only in Markdown and outside a paragraph or a list" {
  expect read("a\n    b\n\n    c\n\td\n\n- e\n\n    f\n\ng\n\n    h") == "/a b/e/f/g"
  expect read("a\n\n    b", :plain) == "/a/b"
}

test "a list ends with the quotation that it's in" {
  expect read("> - a\n\n    b") == "/a"
  expect read("> - a\nb\n\n    c") == "/a b"
  expect read("- a\n  > - b\n\n    c") == "/a/b/c"
}

test "a quotation that isn't indented ends a list" {
  expect read("- a\n\n> {each("b", "- b")}\n\n    c") == "/a/b"
}

test "an indented line closes a fence only if an indented line opened it" {
  expect read("a\n    ```\n    b\n    ```\nc") == "/a/c"
  expect read("```\n    ```\na\n```\nb") == "/b"
}

test "an indented callout ends at text that isn't indented under it" {
  expect read("!!! note\n    a\n\n\n        b\nc\n\n    d") == "/a/b/c"
  expect read("!!! note\n    !!! note\n        a\n    b\n\n    c") == "/a/b/c"
  expect read("!!! note\n    - a\n{each("---", "```\n```", "[b]: c")}\n\n    d") == "/a"
  expect read("!!! note\n    a\n> b\n\n    c") == "/a/b"
}

test "a fence that's left open ends with its callout" {
  expect read("!!! note\n\n    a\n    ```\n    b\n\nc") == "/a/c"
}

test "a title in double quotes opens an indented callout" {
  marks = each("===", "!!!", "???", "???+")
  expect read("{marks} \"a\"\n\n    b\n\n    ```\n    c\n    ```\n\nd\n\n    e") == "/a/b/d"
}

test "a callout's closing marks open no fence if they or the code aren't indented" {
  expect read("=== \"a\"\n    ```\n    b\n```\n\nc") == "/a/c"
  expect read("=== \"a\"\n    ```\nb\n    ```\n\nc") == "/a/b/c"
}

test "a callout needs a kind or a title in double quotes, and a tab needs the title" {
  expect read("{each("!!!", "???", "???+", "!!! ?", "===", "??? \"")}\n\n    a\n\nb") == "/b"
  expect read("{each("=== a", "=== 'a'", "=== \"a", "==== \"a\"", "== \"a\"")}\n\n    b") == "/a"
}

test "a callout's title is read as a heading is" {
  opener = each(
    "!!! note \"Oil the Widgets\"",
    "???+ see-also Oil the Widgets",
    "::: précaution Oil the Widgets",
    "::::tip[Oil the Widgets]",
    "- !!!note Oil the Widgets",
    "=== \"Oil the Widgets\"",
    "???+ \"Oil the Widgets\"",
  )

  page = "a\n{opener}\n    in time"
  expect read(page) == "/a/Oil the Widgets/in time"
  expect prose.read_words(page)[3].casing == :title
}

test "a quoted callout's body begins right after its kind" {
  expect read("{each("> [!TIP]", ">[!tip]-", "- > [!Tip]", "> [!TIP]:")} sign\n  > in")
    == "/sign in"
}

test "a callout's marks open nothing elsewhere" {
  expect read("a !!! b ::: c\n\n[!d] e\n\n> [!f](g) h") == "/a/b/c/d e/f h"
  expect read("!!! a\n\n:::b\n\n> [!c]", :plain) == "/a/b/c"
}

test "front matter and link definitions are skipped" {
  expect read("---\ntitle: a\n---\nb\n\n[c]: https://d\n[^1]: e") == "/b/e"
  expect read("---\na\n---\nb") == "/a/b"
}

test "a sentence after a label in square brackets isn't a link's definition" {
  expect read("[1]: a b c\n\n[Note]: d e", each(:markdown, :plain)) == "/1/a b c/Note/d e"
}

test "a heading or a list item is a block of its own" {
  expect read("a\n## b c\nd\n- e\n  f\n2. g\n* [x] h\n\ni\n===\nj") == "/a/b c/d/e f/g/h/i/j"
}

test "a phrase goes on through a quotation's marks" {
  expect read("a\n> sign\n> in\r\n>\r\n> sign-\n> in") == "/a/sign in/sign-in"
}

test "hidden text leaves places as they were" {
  words = prose.read_words("```\r\né\r\n```\r\n# a\r\n> - b")
  expect words.map(word => (word.place.line, word.place.column)) == [(4, 3), (5, 5)]
}

test "inline code is skipped, and ends a phrase" {
  expect read("a `b` c ``d ` e`` f `g\nh` i <code>j</code> k") == "/a,c,f,i,k"
  expect read("a ` b\n\nc ` d") == "/a b/c d"
}

test "a mark after a backslash is just that character" {
  expect read("a \\` b \\` c") == "/a,b,c"
  expect read("sign\\-in \\<b c>") == "/sign-in,b c"
}

test "a phrase reads through emphasis and links, but not their targets" {
  expect read("a **sign** _in_ [b](https://c.d/e_f) [g][h] <em>i</em>&nbsp;j_k **.NET**")
    == "/a sign in b g i j_k .NET"
}

test "a link's target may have round brackets in it" {
  expect read("[a](https://b.example/c_(d)) e [f](g(1)h) i") == "/a e f i"
}

test "a bold first line starts one sentence, if the bold ends with the line" {
  expect read("- <b>a</b>\r\n  b c\r\n  d") == "/a/b c d"
  expect read("**a\nb** c") == "/a b c"
}

test "cells, pictures and HTML blocks start sentences" {
  expect read("| a b | c |\n|-|-|\n| d ![e](f.png) <p class=\"g\">h<!-- i\n\nj --> k")
    == "/a b/c/d/e/h/k"
}

test "a phrase runs on from a line of pictures" {
  words = prose.read_words("![a sign](b.png)\nin")
  expect words[2].starts_sentence and words[2].joint == :space
}

test "a code element is skipped, however its tags are capitalized" {
  name = each("code", "pre", "script", "style")
  opener = each(name, name.upper_ascii())
  closer = each(name, name.upper_ascii())
  expect read("a. <{opener}>b</{closer}> c") == "/a/c"
}

test "an element that's never closed hides nothing" {
  expect read("a <style> b <!-- c") == "/a/b/c"
}

test "an opener in a sentence hides nothing if its closer is in fenced code" {
  (opener, closer) = each(("<!--", "-->"), ("<pre>", "</pre>"))
  gap = each("\n", "\n\n")
  expect read("a {opener} b{gap}```html\nc {closer}\nd\n```{gap}e") == "/a/b/e"
}

test "an opener that begins its line hides a fence's marks, whatever comes after" {
  expect read("{each("", "- ", "<td>")}<!--\n```\n-->\na\n```\nb\n```\nc") == "/a/c"
}

test "an opener in code, or after a backslash, leaves a fence alone" {
  opener = each("`<pre>`", "`a\n<pre>`", "    <pre>", "\\<pre>", "<!-- <pre> -->")
  expect read("{opener}\n\n```\n</pre>\n```\n\nb").ends_with("/b")
}

test "a sign isn't a tag" { expect read("a < b and c<d\n\ne > f") == "/a,b and c,d/e,f" }

test "the words between two comparisons aren't a tag" {
  expect read("if n<max, edit it, unless n>0") == "/if n,max, edit it, unless n,0"
  expect read("- if a<b then\n- and c>d") == "/if a,b then/and c,d"
}

test "a quotation's mark doesn't close a tag" {
  expect read("> [!TIP] a<b c\n> d") == "/a,b c d"
  expect read("- > [!TIP] a<b c\n  >\n  > d") == "/a,b c/d"
  expect read("> a<b c=d\n- e\n> f") == "/a,b c,d/e/f"
  expect read("> a <em\n> class=b>c") == "/a c"
  expect read("<p><img\n  alt=a\n>\nb") == "/b"
}

test "addresses are skipped, and leave their sentence's end" {
  expect read("a https://b.c/sign-in. D e@f.g h /etc/i j docs/k.md l --m n and/or o")
    == "/a/D,h,j,l,n and/or o"
}

test "a path is skipped in quotes, and however it's written" {
  path = each("'/etc/x'", "“--x”", "y.md#x", "example.com/x", "C:\\x\\y")
  expect read("a {path} b") == "/a,b"
}

test "an address doesn't take the word that's next to it" {
  expect read("a\u{a0}https://x.example—b") == "/a/b"
  expect read("a/b...c") == "/a/b/c"
}

test "a file's name is skipped, but not a product's" {
  expect read("a SIGN-IN.md b Node.js") == "/a,b Node.js"
}

test "the words after inline markup keep their columns" {
  places = prose.read_words("`é\né` [b](c) d").map(word => (word.place.line, word.place.column))
  expect places == [(2, 5), (2, 11)]
}

test "the prose after an open fence is read, once its quotation, item or callout ends" {
  page = "> ```\n> whitelist\n\nEdit the whitelist.\n\n1. Run this.\n   ```\n   whitelist\n"
    + "2. Save the whitelist.\n\n!!! note\n\t```\n\twhitelist\n\nRead the whitelist.\n"
  expect report_on(page, "ban: whitelist\n") == """
    Banned by the glossary
         3  whitelist
              a.md:4:10: whitelist
              a.md:9:13: whitelist
              a.md:15:10: whitelist

    """
}
