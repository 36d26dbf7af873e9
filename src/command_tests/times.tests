// How the command reads and prints a time.

import server/scenarios { run_command }
import ../main { with_command }
import ./answers { rows }
import ./plans { garden, garden_with_cuts }

with scenarios

test "a time that may mean the evening is refused, and its field is named" {
  (was, now, field) = each(
    ("18:00", "6:00", "events[4].at"),
    (`"after": "23:30"`, `"after": "11:30"`, "contracts[0].curfew_fees[0].after"),
    (`"from": "23:30"`, `"from": "11:30"`, "contracts[2].overtime.late_night[0].from"),
    ("00:30+1", "12:30", "hard_curfew"),
    ("00:15+1", "12:59", "contracts[0].hard_curfew"),
  )

  with_command(() => {
    for command in ["bill -", "slack -"] {
      answer = run_command(command, input: garden.replace(was, now))
      expect answer.exit_code == 2 and answer.stdout == ""
      expect answer.stderr.starts_with("wedding: \"{field}\": ")
      expect answer.stderr.contains("24-hour clock") and answer.stderr.contains("00:30+1")
    }
  })
}

test "a fee may be from the morning if it names its day, or from 13:00 on" {
  plan = garden.replace(`"after": "23:30"`, "\"after\": \"{each("11:30+0", "13:00")}\"")
  with_command(() => {
    expect run_command("bill -", input: plan).stdout.contains("\nTotal: 22,145.00,")
  })
}

test "an event may be in the morning if it names its day, or has a two-digit hour" {
  plan = garden.replace("18:00", each("06:00", "6:00+0", "11:30"))
  with_command(() => {
    expect run_command("bill -", input: plan).stdout.contains("\ndinner       17:50 to 19:30\n")
  })
}

test "a brunch that doesn't name its day is put on the wedding night" {
  (at, time) = each(("10:00", "23:15 to 00:45+1"), ("10:00+1", "10:00+1 to 11:30+1"))
  brunch = `{"name": "brunch", "minutes": 90, "at": "<at>", "after": [{"event": "ride home"}]}`
  plan = garden_with_cuts()
    .replace(`"hard_curfew": "00:30+1",`, "")
    .replace(`"gap_minutes": 5}]}`, `"gap_minutes": 5}]}, ` + brunch.replace("<at>", at))
  with_command(() => {
    expect rows(run_command("bill -", input: plan)).has("brunch {time}")
  })
}

test "a time zone isn't taken for a day, and the refusal says so" {
  (command, plan) = each(
    ("bill - --delay dinner=30", garden.replace("00:15+1", "23:30+01")),
    ("bill -", garden.replace("16:00", "16:00+00")),
    ("bill -", garden.replace(`"after": "23:30"`, `"after": "23:30+02"`)),
    ("bill -", garden.replace(`"from": "23:30"`, `"from": "23:30+001"`)),
    ("bill -", garden.replace("00:30+1", "00:30+01")),
    ("late - --now 16:45+01", garden_with_cuts()),
  )

  with_command(() => {
    answer = run_command(command, input: plan)
    expect answer.exit_code == 2 and answer.stdout == ""
    expect answer.stderr.contains("+1 is a day, and not a time zone")
  })
}

test "a hard curfew of +1 is on the next night, and one of +0 on the wedding's" {
  (curfew, exit_code, verdict) = each(
    ("23:30+1", 0, "\nTotal: 23,600.00,"),
    ("23:30+0", 1, "\nImpossible"),
    ("23:30", 1, "\nImpossible"),
  )

  with_command(() => {
    answer = run_command("bill - --delay dinner=30", input: garden.replace("00:15+1", curfew))
    expect answer.exit_code == exit_code and answer.stdout.contains(verdict)
  })
}

test "a hard curfew in the morning is printed like any other time" {
  with_command(() => {
    printed = run_command(
      "bill -",
      input: garden.replace("00:30+1", "11:30+0").replace("00:15+1", "9:00+0"),
    ).stdout
    expect printed.contains("dinner ends at 19:40, past the hard curfew of 11:30\n")
    expect printed.contains("venue finishes at 23:10, past the hard curfew of 09:00\n")
  })
}
