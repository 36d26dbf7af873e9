// Runs the real main on a simulated machine, and tests how it takes its input. The tests of its
// answers are in command_tests/, by subject.

import server/scenarios { CommandResult, run_command }
import ./command_tests/answers { cuts, expect_advice, refused }
import ./command_tests/plans { evening, evening_with, garden, garden_with_cuts }

with scenarios

// A test runs all of its commands in one scene, since `stet test --thorough` doesn't damage the
// input of a second.
pub fn with_command(scene: fn()) { scenarios.run(main, autostart: false, scene) }

// As `with_command`, on a machine that has this plan in the file "plan".
pub fn with_plan_file(plan: Str, scene: fn()) {
  scenarios.run(main, autostart: false, files: [("plan", plan)], scene)
}

pub fn late_garden(options: Str) -> CommandResult {
  run_command("late - {options}", input: garden_with_cuts())
}

test "bad input is refused" {
  with_plan_file(evening, () => {
    expect run_command("bill x") == refused(`"x": no such file or folder`)
    expect run_command("bill plan --delay lunch=5") == refused(`no event is named "lunch"`)
    expect run_command("slack plan --event lunch") == refused(`no event is named "lunch"`)
    for delay in ["dinner", "dinner=-5", "dinner=soon", "dinner=10081"] {
      expect run_command("bill plan --delay {delay}")
        == refused("--delay needs EVENT=MINUTES, from 0 to a week, and not \"{delay}\"")
    }

    expect run_command("bill -", input: evening_with(`"hard_curfew": "01:00"`)).stderr
      .contains("00:30+1")
  })
}

test "late refuses bad input" {
  with_command(() => {
    for options in ["--now 6:00", "--now 01:00", "--now 24:00", "--now 18:00+7", "--up-to -1"] {
      answer = late_garden(options)
      expect answer.exit_code == 2 and answer.stdout == ""
    }

    for option in ["--delay", "--length"] {
      expect late_garden("{option} cake=10") == refused(`no event is named "cake"`)
      for value in ["dinner", "dinner=-5", "dinner=long", "dinner=10081"] {
        expect late_garden("{option} {value}")
          == refused("{option} needs EVENT=MINUTES, from 0 to a week, and not \"{value}\"")
      }

      expect late_garden("{option} dinner=10080")
        == refused(`"dinner" ends more than a week after the wedding day begins`)
    }
  })
}

test "late refuses bad input before it looks at a hard curfew" {
  plan = garden_with_cuts().replace("00:30+1", "23:00")
  with_command(() => {
    as_written = run_command("late -", input: plan)
    expect as_written.exit_code == 1 and as_written.stdout.contains("ride home ends at 23:15")
    for option in ["--length dinner=10080", "--delay cake=5"] {
      answer = run_command("late - {option}", input: plan)
      expect answer.exit_code == 2 and answer.stdout == ""
    }
  })
}

test "of two delays for one event, the longer counts" {
  delays =
    each("--delay ceremony=45 --delay ceremony=10", "--delay ceremony=10 --delay ceremony=45")
  (command, total) = each(("bill", "22,370.00"), ("late", "23,720.00"))
  with_command(() => {
    answer = run_command("{command} - {delays}", input: garden_with_cuts())
    expect answer.stdout.contains("\nTotal: {total},")
  })
}

test "the last --event and the last --up-to count" {
  command = "slack - --event party --event dinner --up-to 120 --up-to 11"
  expected = """
    Total: 21,745.00, which is within the budget of 23,000.00

    dinner at 18:00: 10 min of free slack
      +11 min  22,045.00  band overtime +300.00

    """
  with_command(() => {
    expect run_command(command, input: garden_with_cuts()) == CommandResult { stdout: expected }
  })
}

test "the last --now counts, and 10:15 is the morning" {
  with_command(() => {
    night = late_garden("--delay ceremony=45 --now 10:15 --now 22:15")
    expect_advice(night, cuts(["party by 35 min, to 125"], "22,150.00"))

    morning = late_garden("--delay ceremony=45 --now 22:15 --now 10:15")
    advice = cuts(["cocktails by 20 min, to 40", "dinner by 15 min, to 85"], "21,745.00")
    expect_advice(morning, advice)
  })
}

test "a price of 8.000 is 8.00" {
  plan = garden_with_cuts().replace(`"base_price": 8000`, `"base_price": 8.000`)
  with_command(() => {
    expect run_command("bill -", input: plan).stdout.contains("\nTotal: 13,753.00,")
  })
}

test "a shortest length above the event's own is refused" {
  command = each("bill -", "slack -", "late -")
  with_command(() => {
    expect run_command(command, input: garden_with_cuts(shortest_dinner: 101))
      == refused("\"dinner\" has a `shortest_minutes` above its `minutes`")
  })
}

test "shortest lengths make no difference to bill or slack" {
  command = each("bill -", "bill - --delay ceremony=45", "slack -")
  with_command(() => {
    answer = run_command(command, input: garden_with_cuts())
    expect answer.exit_code == 0 and answer == run_command(command, input: garden)
  })
}

test "a name in a plan can't control the terminal" {
  input = evening
    .replace("dinner", `\u001b[2Jdinner`)
    .replace("venue", `\u001b[2Jvenue`)
    .replace("5000", `5000, "prebook_hour_price": 450`)
    .replace(`"minutes": 120`, `"minutes": 120, "shortest_minutes": 60`)
  with_command(() => {
    for command in ["bill -", "bill - --delay dance=61", "slack -", "late - --delay drinks=30"] {
      printed = run_command(command, input: input).stdout
      expect printed.contains("[2Jdinner") and printed.contains("[2Jvenue")
      expect not printed.bytes.has(0x1b)
    }
  })
}
