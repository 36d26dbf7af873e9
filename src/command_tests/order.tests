// The order in which the command lists events.

import server/scenarios { CommandResult, run_command }
import ../main { with_command }
import ./answers { refused, rows }

with scenarios

const all_at_once = `{"events": [{"name": "arch", "at": "15:00", "minutes": 30},`
  + `{"name": "Zither", "at": "15:00", "minutes": 20},`
  + `{"name": "bar", "at": "15:00", "minutes": 10}]}`

// The name that begins each row in which this text follows it.
fn names_before(answer: CommandResult, text: Str) -> List<Text> {
  rows(answer).filter(row => row.contains(text)).map(row => row.cut_text(text).0)
}

test "events that start together are listed as written, but their times to spare go by name" {
  with_command(() => {
    late = run_command("late -", input: all_at_once)
    as_written: List<Text> = ["arch", "Zither", "bar"]
    expect names_before(run_command("bill -", input: all_at_once), " 15:00 to") == as_written
    expect names_before(run_command("slack -", input: all_at_once), " at 15:00") == as_written
    expect names_before(late, " 15:00 to") == as_written
    expect names_before(late, ": at least 120 min to spare") == ["Zither", "arch", "bar"]
  })
}

test "a delay moves an event down the timeline, but not down the times to spare" {
  with_command(() => {
    late = run_command("late - --delay Zither=5", input: all_at_once)
    expect names_before(late, " 15:0") == ["arch", "bar", "Zither"]
    expect names_before(late, ": at least 120 min to spare") == ["Zither", "arch", "bar"]
  })
}

test "a name's capitals matter" {
  with_command(() => {
    expect run_command("slack - --event zither", input: all_at_once)
      == refused(`no event is named "zither"`)
  })
}
