// What the command's tests expect it to print.

import server/scenarios { CommandResult }

pub fn refused(message: Str) -> CommandResult {
  CommandResult { exit_code: 2, stderr: "wedding: {message}\n" }
}

// The lines that were printed, without the padding in their tables.
pub fn rows(answer: CommandResult) -> List<Text> {
  answer.stdout.lines().map(line => line.words().list().join(" "))
}

pub const spare_heading = "With no cuts, and one event at a time:"
pub const no_cuts: Text = "No cuts are advised"
pub const cannot_be_saved: Text = "No cuts can make the day possible"

// The advice to make some cuts, each written as in "party by 5 min, to 225".
pub fn cuts(listed: [Str], total: Str) -> Text {
  listed.map(cut => "Cut {cut}\n").join("") + "With these cuts: {total}"
}

// Expects `late` to end with just this advice, and the paragraph above it to end with `after`.
pub fn expect_advice(answer: CommandResult, advice: Str, after: Str = "") {
  expect answer.stdout.ends_with("{after}\n\n{advice}\n")
}
