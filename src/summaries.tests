// Lets a test compare groups as one line of text each.
import ./tally { Group }

// Gives each row's spellings and count, as in "sign-in 2, signin 1".
pub fn counts(group: Group) -> Text {
  group.rows.map(row => "{row.spellings.join("|")} {row.count}").join(", ")
}
