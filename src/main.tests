// Runs the real main on a simulated machine, and tests how it takes its input. The tests of its
// answers are in command_tests/, by subject.

import server/scenarios { CommandResult, run_command }
import ./command_tests/answers { refused }
import ./command_tests/plans { evening, evening_with, garden, garden_with_cuts }

with scenarios

// A test runs all of its commands in one scene, since `stet test --thorough` doesn't damage the
// input of a second.
pub fn with_command(scene: fn()) { scenarios.run(main, autostart: false, scene) }

// As `with_command`, on a machine that has this plan in the file "plan".
pub fn with_plan_file(plan: Str, scene: fn()) {
  scenarios.run(main, autostart: false, files: [("plan", plan)], scene)
}

pub fn late_garden(options: Str) -> CommandResult {
  run_command("late - {options}", input: garden_with_cuts())
}

test "bad input is refused" {
  with_plan_file(evening, () => {
    expect run_command("bill x") == refused(`"x": no such file or folder`)
    expect run_command("bill plan --delay lunch=5") == refused(`no event is named "lunch"`)
    expect run_command("slack plan --event lunch") == refused(`no event is named "lunch"`)
    for delay in ["dinner", "dinner=-5", "dinner=soon", "dinner=10081"] {
      expect run_command("bill plan --delay {delay}")
        == refused("--delay needs EVENT=MINUTES, from 0 to a week, and not \"{delay}\"")
    }

    expect run_command("bill -", input: evening_with(`"hard_curfew": "01:00"`)).stderr
      .contains("00:30+1")
  })
}

test "late refuses bad input" {
  with_command(() => {
    for options in ["--now 6:00", "--now 01:00", "--now 24:00", "--now 18:00+7", "--up-to -1"] {
      answer = late_garden(options)
      expect answer.exit_code == 2 and answer.stdout == ""
    }

    for option in ["--delay", "--length"] {
      expect late_garden("{option} cake=10") == refused(`no event is named "cake"`)
      for value in ["dinner", "dinner=-5", "dinner=long", "dinner=10081"] {
        expect late_garden("{option} {value}")
          == refused("{option} needs EVENT=MINUTES, from 0 to a week, and not \"{value}\"")
      }

      expect late_garden("{option} dinner=10080")
        == refused(`"dinner" ends more than a week after the wedding day begins`)
    }
  })
}

test "a shortest length above the event's own is refused" {
  command = each("bill -", "slack -", "late -")
  with_command(() => {
    expect run_command(command, input: garden_with_cuts(shortest_dinner: 101))
      == refused("\"dinner\" has a `shortest_minutes` above its `minutes`")
  })
}

test "shortest lengths make no difference to bill or slack" {
  command = each("bill -", "bill - --delay ceremony=45", "slack -")
  with_command(() => {
    answer = run_command(command, input: garden_with_cuts())
    expect answer.exit_code == 0 and answer == run_command(command, input: garden)
  })
}

test "a name in a plan can't control the terminal" {
  input = evening
    .replace("dinner", `\u001b[2Jdinner`)
    .replace("venue", `\u001b[2Jvenue`)
    .replace("5000", `5000, "prebook_hour_price": 450`)
    .replace(`"minutes": 120`, `"minutes": 120, "shortest_minutes": 60`)
  with_command(() => {
    for command in ["bill -", "bill - --delay dance=61", "slack -", "late - --delay drinks=30"] {
      printed = run_command(command, input: input).stdout
      expect printed.contains("[2Jdinner") and printed.contains("[2Jvenue")
      expect not printed.bytes.has(0x1b)
    }
  })
}
