// Writes manuals for the models, and keeps track of where each phrase was put.
import unicode
import ../documents { Document }
import ../glossary
import ../main

// Which of a phrase's capitals its position explains, from the fewest to the most.
pub type Excuse = nothing | first_letter | each_word | everything

// A paragraph with a gap for a phrase. `margin` begins the next line if the phrase is wrapped, and
// is none where it can't be.
pub table Frame | before: Str         | after: Str       | margin: Str? | excuse: Excuse {
  middle        | "We like "          | " a lot."        | ""           | :nothing
  after_comma   | "Très bien, "       | " too."          | "  "         | :nothing
  after_code    | "We ran `x` "       | "."              | ""           | :nothing
  bold          | "We like **"        | "** a lot."      | ""           | :nothing
  link          | "We like ["         | "](a.md) a lot." | ""           | :nothing
  quotation     | "> We like "        | " a lot."        | "> "         | :nothing
  in_callout    | "> [!TIP] We like " | "."              | "> "         | :nothing
  heading       | "# Why we like "    | ""               | none         | :nothing
  opening       | ""                  | " is here."      | none         | :first_letter
  after_stop    | "We like it. "      | " is here."      | ""           | :first_letter
  after_colon   | "We like it: "      | " is here."      | ""           | :first_letter
  quoted        | "We say \""         | " is here\"."    | ""           | :first_letter
  list_item     | "1. "               | " is here."      | none         | :first_letter
  cell          | "| it is | "        | " is here |"     | none         | :first_letter
  title         | "# Why We Like "    | ""               | none         | :each_word
  shouted       | "WE LIKE "          | " A LOT."        | ""           | :everything
}

// Where a phrase goes, whatever it says.
pub data Slot { frame: Frame, is_wrapped: Bool, has_returns: Bool, starts_document: Bool }

pub type Manual { documents: List<Document> }

pub fn Manual.new() -> Manual { Manual { documents: [] } }

// Adds a paragraph with a phrase that's made of `parts`, and returns the place where each begins.
pub fn Manual.add(edit self, parts: [Text], slot: Slot) -> List<Text> {
  if slot.starts_document or @documents.is_empty() {
    @documents.push(Document { name: "{@documents.size}.md", text: "" })
  }

  line_break = if slot.has_returns { "\r\n" } else { "\n" }
  edit document = @documents[@documents.size - 1]
  document.text.add(slot.frame.before)

  var places = List<Text>()
  for text in parts {
    places.push(end_of(document))
    if slot.is_wrapped and slot.frame.margin is some(margin) {
      document.text.add(
        text.replace(" ", "{line_break}{margin}").replace("-", "-{line_break}{margin}")
      )
    } else {
      document.text.add(text)
    }
  }

  document.text.add("{slot.frame.after}{line_break}{line_break}")
  places
}

fn end_of(document: Document) -> Text {
  last_line = document.text.cut_last('\n').1 else document.text
  "{document.name}:{document.text.count("\n") + 1}:{last_line.char_count() + 1}"
}

pub fn Manual.report(self, rules: Str, ignore_case: Bool = false) -> Text {
  main.check(@documents, glossary.parse(rules), ignore_case)
}

pub fn capitalized(word: Str) -> Text {
  first = word.first_chars(1)
  "{unicode.upper(first)}{word[first.size..]}"
}

pub fn count_line(count: Int, spelling: Str) -> Text { "{"{count}".pad_start(6)}  {spelling}\n" }

pub fn use_line(place: Str, text: Str) -> Text { "          {place}: {text}\n" }

pub fn in_quotes(spellings: [Text], conjunction: Str) -> Text {
  spellings.map(spelling => "\"{spelling}\"").join(" {conjunction} ")
}
