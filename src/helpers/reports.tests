// Lets a test check one page, with no command line and no files.
import ../documents { Document }
import ../glossary
import ../main

pub fn report_on(
  page: Str,
  rules: Str = "",
  name: Str = "a.md",
  ignore_case: Bool = false,
) -> Text {
  main.check([Document { name, text: page }], glossary.parse(rules), ignore_case)
}
