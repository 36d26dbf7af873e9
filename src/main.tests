// These tests run the real main on a simulated machine.

import json
import server/scenarios { CommandResult, run_command }
import ./command_tests/answers {
  cannot_be_saved, cuts, expect_advice, no_cuts, refused, rows, spare_heading,
}
import ./command_tests/plans { evening, evening_with, garden, garden_with_cuts }
import ./wedding/late_model { Story, random_story }
import ./wedding/model { model_day, random_delays, random_draft }
import ./wedding/units { Step, Time }

with scenarios

// A test runs all of its commands in one scene, since `stet test --thorough` doesn't damage the
// input of a second.
pub fn with_command(scene: fn()) { scenarios.run(main, autostart: false, scene) }

// As `with_command`, on a machine that has this plan in the file "plan".
pub fn with_plan_file(plan: Str, scene: fn()) {
  scenarios.run(main, autostart: false, files: [("plan", plan)], scene)
}

test "bad input is refused" {
  with_plan_file(evening, () => {
    expect run_command("bill x") == refused(`"x": no such file or folder`)
    expect run_command("bill plan --delay lunch=5") == refused(`no event is named "lunch"`)
    expect run_command("slack plan --event lunch") == refused(`no event is named "lunch"`)
    for delay in ["dinner", "dinner=-5", "dinner=soon", "dinner=10081"] {
      expect run_command("bill plan --delay {delay}")
        == refused("--delay needs EVENT=MINUTES, from 0 to a week, and not \"{delay}\"")
    }

    expect run_command("bill -", input: evening_with(`"hard_curfew": "01:00"`)).stderr
      .contains("00:30+1")
  })
}

test "a name in a plan can't control the terminal" {
  input = evening
    .replace("dinner", `\u001b[2Jdinner`)
    .replace("venue", `\u001b[2Jvenue`)
    .replace("5000", `5000, "prebook_hour_price": 450`)
    .replace(`"minutes": 120`, `"minutes": 120, "shortest_minutes": 60`)
  with_command(() => {
    for command in ["bill -", "bill - --delay dance=61", "slack -", "late - --delay drinks=30"] {
      printed = run_command(command, input: input).stdout
      expect printed.contains("[2Jdinner") and printed.contains("[2Jvenue")
      expect not printed.bytes.has(0x1b)
    }
  })
}

test "bill prints the model's total, or no price if the model passes a hard curfew" (seed: u64) {
  draft = random_draft(seed)
  delays = random_delays(seed, draft)
  command = "bill -" + delays.map(((name, minutes)) => " --delay {name}={minutes}").join("")
  with_command(() => {
    answer = run_command(command, input: json.encode(draft))
    if model_day(draft, delays).total() is some(total) {
      expect answer.exit_code == 0
      expect answer.stdout.contains("\nTotal: {total.text().with_commas()}")
    } else {
      expect answer.exit_code == 1
      expect answer.stdout.contains("\nImpossible") and not answer.stdout.contains("Total")
    }
  })
}

test "slack prints the model's free slack for every event" (seed: u64) {
  draft = random_draft(seed)
  with_command(() => {
    answer = run_command("slack -", input: json.encode(draft))
    planned = model_day(draft, []).total() else {
      expect answer.exit_code == 1 and not answer.stdout.contains("free slack")
      return
    }

    expect answer.exit_code == 0
    for name, (start, _) in model_day(draft, []).times {
      var free = 0
      while free < 120
          and model_day(draft, [(name, free + 1)]).total() is some(total)
          and total <= planned {
        free += 1
      }

      minutes = if free == 120 { "at least 120" } else { "{free}" }
      expect answer.stdout.contains(
        "\n{name} at {Time { minute: start }}: {minutes} min of free slack\n"
      )
    }
  })
}

test "shortest lengths make no difference to bill or slack" {
  command = each("bill -", "bill - --delay ceremony=45", "slack -")
  with_command(() => {
    answer = run_command(command, input: garden_with_cuts())
    expect answer.exit_code == 0 and answer == run_command(command, input: garden)
  })
}

test "a shortest length above the event's own is refused" {
  command = each("bill -", "slack -", "late -")
  with_command(() => {
    expect run_command(command, input: garden_with_cuts(shortest_dinner: 101))
      == refused("\"dinner\" has a `shortest_minutes` above its `minutes`")
  })
}

pub fn late_garden(options: Str) -> CommandResult {
  run_command("late - {options}", input: garden_with_cuts())
}

test "late refuses bad input" {
  with_command(() => {
    for options in ["--now 6:00", "--now 01:00", "--now 24:00", "--now 18:00+7", "--up-to -1"] {
      answer = late_garden(options)
      expect answer.exit_code == 2 and answer.stdout == ""
    }

    for option in ["--delay", "--length"] {
      expect late_garden("{option} cake=10") == refused(`no event is named "cake"`)
      for value in ["dinner", "dinner=-5", "dinner=long", "dinner=10081"] {
        expect late_garden("{option} {value}")
          == refused("{option} needs EVENT=MINUTES, from 0 to a week, and not \"{value}\"")
      }

      expect late_garden("{option} dinner=10080")
        == refused(`"dinner" ends more than a week after the wedding day begins`)
    }
  })
}

fn late_command(story: Story) -> Text {
  var command = "late - --up-to 30"
  for (name, minutes) in story.delays { command += " --delay {name}={minutes}" }
  for (name, minutes) in story.lengths { command += " --length {name}={minutes}" }
  if story.now is some(minute) { command += " --now {Time { minute }}" }
  command
}

test "late prints the model's total, time to spare and cuts" (seed: u64, drawn: Step) {
  set_time_limit(120s)
  story = random_story(seed)
  (option, step) = each(("", 1), (" --step {drawn}", Int(drawn)))
  command = late_command(story) + option
  with_command(() => {
    answer = run_command(command, input: json.encode(story.draft))
    if not story.has_late_day() {
      expect answer.exit_code == if story.is_too_late() { 2 } else { 1 }
      expect not answer.stdout.contains("As planned")
      return
    }

    if story.day().total() is some(total) {
      expect answer.exit_code == 0
        and answer.stdout.contains("\nTotal: {total.text().with_commas()}")
    } else {
      expect answer.exit_code == 1 and not answer.stdout.contains("Total")
    }

    expect rows(answer).filter(row => row.ends_with("to spare"))
      == story.time_to_spare(30, step).map(
        ((
          name,
          free,
          is_at_least,
        )) => "{name}: {if is_at_least { "at least " } else { "" }}{free} min to spare"
      )

    (lengths, total) = story.cuts(step) else {
      expect_advice(answer, cannot_be_saved)
      return
    }

    listed = lengths.map(((name, to)) => "{name} by {story.length_of(name) - to} min, to {to}")
    expect rows(answer).count(row => row.starts_with("Cut ")) == listed.size
    if listed.is_empty() {
      expect_advice(answer, no_cuts)
    } else {
      expect_advice(answer, cuts(listed, total.text().with_commas()))
    }
  })
}

test "any times to spare have one heading, and are free if they're used as it says" (seed: u64) {
  set_time_limit(120s)
  story = random_story(seed)
  (command, input) = (late_command(story), json.encode(story.draft))
  with_command(() => {
    answer = run_command(command, input: input)
    spare = rows(answer).filter(row => row.ends_with(" to spare"))
    expect answer.stdout.count(spare_heading) == if spare.is_empty() { 0 } else { 1 }
    if spare.is_empty() { return }
    expect answer.stdout.contains("\n\n{spare_heading}\n{spare.join("\n")}\n\n")

    for row in spare {
      (name, _) = row.cut(':')
      expect story.day().total() is some(total)
        and story.with_length(name, story.length_of(name) + figure(row)).costs_at_most(total)
    }
  })
}

test "a step changes only the figures in the advice, and only to the safe side" (
  seed: u64,
  step: Step,
) {
  set_time_limit(120s)
  story = random_story(seed)
  input = json.encode(story.draft)
  with_command(() => {
    exact = run_command(late_command(story), input: input)
    rounded = run_command("{late_command(story)} --step {step}", input: input)
    expect rounded.exit_code == exact.exit_code and rounded.stderr == exact.stderr
    (before, after) = (exact.stdout.lines(), rounded.stdout.lines())
    expect after.size == before.size
    for at, was in before {
      line = after[at]
      if was.starts_with("Cut ") {
        expect wording(line) == wording(was) and figure(line) >= figure(was)
      } else if was.ends_with(" to spare") {
        expect wording(line) == wording(was) and figure(line) <= figure(was)
      } else if was.starts_with("With these cuts: ") {
        expect line.starts_with("With these cuts: ")
      } else {
        expect line == was
      }
    }
  })
}

fn wording(line: Str) -> Text { line.words().filter(word => word.to_int() is none).join(" ") }

// The first number in a line of advice.
fn figure(line: Str) -> Int {
  line.words().filter_map(word => word.to_int()).first() else panic("advice has a figure")
}
