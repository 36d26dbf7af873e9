// These tests run the real main on a simulated machine.

import json
import server/scenarios { CommandResult, run_command }
import ./command_tests/answers {
  cannot_be_saved, cuts, expect_advice, no_cuts, refused, rows, spare_heading,
}
import ./command_tests/plans {
  evening, evening_with, garden, garden_with_cuts, photos_and_send_off, rides_that_cost_more_if_cut,
  rides_that_nearly_join,
}
import ./wedding/late_model { Story, random_story }
import ./wedding/model { model_day, random_delays, random_draft }
import ./wedding/units { Step, Time }

with scenarios

// A test runs all of its commands in one scene, since `stet test --thorough` doesn't damage the
// input of a second.
pub fn with_command(scene: fn()) { scenarios.run(main, autostart: false, scene) }

// As `with_command`, on a machine that has this plan in the file "plan".
pub fn with_plan_file(plan: Str, scene: fn()) {
  scenarios.run(main, autostart: false, files: [("plan", plan)], scene)
}

test "bad input is refused" {
  with_plan_file(evening, () => {
    expect run_command("bill x") == refused(`"x": no such file or folder`)
    expect run_command("bill plan --delay lunch=5") == refused(`no event is named "lunch"`)
    expect run_command("slack plan --event lunch") == refused(`no event is named "lunch"`)
    for delay in ["dinner", "dinner=-5", "dinner=soon", "dinner=10081"] {
      expect run_command("bill plan --delay {delay}")
        == refused("--delay needs EVENT=MINUTES, from 0 to a week, and not \"{delay}\"")
    }

    expect run_command("bill -", input: evening_with(`"hard_curfew": "01:00"`)).stderr
      .contains("00:30+1")
  })
}

test "a name in a plan can't control the terminal" {
  input = evening
    .replace("dinner", `\u001b[2Jdinner`)
    .replace("venue", `\u001b[2Jvenue`)
    .replace("5000", `5000, "prebook_hour_price": 450`)
    .replace(`"minutes": 120`, `"minutes": 120, "shortest_minutes": 60`)
  with_command(() => {
    for command in ["bill -", "bill - --delay dance=61", "slack -", "late - --delay drinks=30"] {
      printed = run_command(command, input: input).stdout
      expect printed.contains("[2Jdinner") and printed.contains("[2Jvenue")
      expect not printed.bytes.has(0x1b)
    }
  })
}

test "bill prints the model's total, or no price if the model passes a hard curfew" (seed: u64) {
  draft = random_draft(seed)
  delays = random_delays(seed, draft)
  command = "bill -" + delays.map(((name, minutes)) => " --delay {name}={minutes}").join("")
  with_command(() => {
    answer = run_command(command, input: json.encode(draft))
    if model_day(draft, delays).total() is some(total) {
      expect answer.exit_code == 0
      expect answer.stdout.contains("\nTotal: {total.text().with_commas()}")
    } else {
      expect answer.exit_code == 1
      expect answer.stdout.contains("\nImpossible") and not answer.stdout.contains("Total")
    }
  })
}

test "slack prints the model's free slack for every event" (seed: u64) {
  draft = random_draft(seed)
  with_command(() => {
    answer = run_command("slack -", input: json.encode(draft))
    planned = model_day(draft, []).total() else {
      expect answer.exit_code == 1 and not answer.stdout.contains("free slack")
      return
    }

    expect answer.exit_code == 0
    for name, (start, _) in model_day(draft, []).times {
      var free = 0
      while free < 120
          and model_day(draft, [(name, free + 1)]).total() is some(total)
          and total <= planned {
        free += 1
      }

      minutes = if free == 120 { "at least 120" } else { "{free}" }
      expect answer.stdout.contains(
        "\n{name} at {Time { minute: start }}: {minutes} min of free slack\n"
      )
    }
  })
}

test "shortest lengths make no difference to bill or slack" {
  command = each("bill -", "bill - --delay ceremony=45", "slack -")
  with_command(() => {
    answer = run_command(command, input: garden_with_cuts())
    expect answer.exit_code == 0 and answer == run_command(command, input: garden)
  })
}

test "a shortest length above the event's own is refused" {
  command = each("bill -", "slack -", "late -")
  with_command(() => {
    expect run_command(command, input: garden_with_cuts(shortest_dinner: 101))
      == refused("\"dinner\" has a `shortest_minutes` above its `minutes`")
  })
}

pub fn late_garden(options: Str) -> CommandResult {
  run_command("late - {options}", input: garden_with_cuts())
}

test "late has bill's timeline, with each vendor on the clock from their call time" {
  expected = """
    Vendor        On the clock    Overtime
    venue         15:00 to 23:45  15 min, billed as 1 x 60
    photographer  13:45 to 20:35  20 min, billed as 1 x 30
    band          16:05 to 23:30  25 min, billed as 1 x 30
    caterer       15:50 to 21:00  none
    shuttle       14:45 to 15:30  none
    shuttle       22:30 to 23:50  35 min, billed as 2 x 30

    Vendor            Base  Overtime  Late night  Meal breaks  Curfew fees     Total
    venue         8,000.00    750.00           -            -       400.00  9,150.00
    photographer  3,200.00    225.00           -        45.00            -  3,470.00
    band          4,500.00    300.00           -            -            -  4,800.00
    caterer       5,400.00         -           -       180.00            -  5,580.00
    shuttle         600.00    120.00           -            -            -    720.00

    Total: 23,720.00, which is 720.00 over the budget of 23,000.00
    As planned: 21,745.00

    With no cuts, and one event at a time:
    ceremony: 5 min to spare
    cocktails: 5 min to spare
    dinner: 5 min to spare
    first dance: 5 min to spare
    party: 5 min to spare
    ride home: 25 min to spare

    Cut cocktails by 20 min, to 40
    Cut dinner by 15 min, to 85
    With these cuts: 21,745.00

    """
  with_command(() => {
    (timeline, _) = run_command("bill - --delay ceremony=45", input: garden).stdout.cut_text("\n\n")
    expect late_garden("--delay ceremony=45 --now 16:45")
      == CommandResult { stdout: "{timeline}\n\n{expected}" }
  })
}

test "a longer event pushes the rest, and a shorter one doesn't pull them" {
  with_command(() => {
    longer = late_garden("--length dinner=85 --length dinner=130")
    expect rows(longer).has("first dance 20:20 to 20:30 30 min late")
    expect longer.stdout.contains("\nTotal: 23,660.00,")

    shorter = rows(late_garden("--length dinner=85"))
    expect shorter.has("dinner 18:00 to 19:25") and shorter.has("first dance 19:50 to 20:00")
    expect shorter.has("dinner: 15 min to spare")
  })
}

test "late joins spans that come less than a release gap apart" {
  (options, spans, total) = each(
    (
      `--delay "ride in=20"`,
      "15:00 to 16:00  60 min, billed as 2 x 30\nshuttle  17:00 to 17:40  40 min, billed as 2 x 30",
      "900.00",
    ),
    (`--delay "ride in=21"`, "15:00 to 17:40  160 min, billed as 6 x 30", "1,100.00"),
    (
      `--delay "ride in=21" --delay "ride home=30"`,
      "15:00 to 18:10  190 min, billed as 7 x 30",
      "1,200.00",
    ),
  )

  with_command(() => {
    printed = run_command("late - {options}", input: rides_that_nearly_join).stdout
    expect printed.contains("Overtime\nshuttle  {spans}\n\n")
    expect printed.contains("\nTotal: {total}\nAs planned: 900.00\n")
  })
}

test "late gives a plan that's impossible as written just the answer of slack" {
  input = evening_with(`"hard_curfew": "22:00"`)
  options = each("", "--delay dance=30", "--length dance=10")
  with_command(() => {
    answer = run_command("late - {options}", input: input)
    expect answer.exit_code == 1 and answer == run_command("slack -", input: input)
  })
}

test "late lists the time to spare of a day that's on time" {
  expected = """
    Total: 21,745.00, which is within the budget of 23,000.00
    As planned: 21,745.00

    With no cuts, and one event at a time:
    portraits: 35 min to spare
    ride in: 0 min to spare
    ceremony: 10 min to spare
    cocktails: 10 min to spare
    dinner: 0 min to spare
    first dance: 0 min to spare
    party: 0 min to spare
    ride home: 0 min to spare

    No cuts are advised

    """
  with_command(() => {
    expect late_garden("").stdout.ends_with(expected)
    expect late_garden("--up-to 20").stdout.ends_with(expected.replace("35 min", "at least 20 min"))
  })
}

test "late lists no time to spare for an event that's over" {
  with_command(() => {
    expect late_garden("--delay ceremony=45 --now 18:34").stdout
      .contains("21,745.00\n\n{spare_heading}\ncocktails: 5")
    expect late_garden("--delay ceremony=45 --now 18:35").stdout
      .contains("21,745.00\n\n{spare_heading}\ndinner: 5")
    expect_advice(late_garden("--now 00:30+1"), no_cuts, after: "\nAs planned: 21,745.00")
  })
}

test "late warns that time to spare may not be free once the cuts are made" {
  late = "--delay ceremony=45 --now 16:45"
  with_command(() => {
    expect late_garden("{late} --length cocktails=40 --length dinner=85 --length party=165").stdout
      .contains("\nTotal: 21,805.00,")
    expect late_garden(late).stdout.contains("\n\n{spare_heading}\nceremony: 5 min to spare\n")
  })
}

test "the warning is printed just when there's a time to spare, even with no cuts" {
  with_command(() => {
    spare = "\n\n{spare_heading}\nride home: 0 min to spare"
    expect_advice(late_garden("--now 23:00"), no_cuts, after: spare)
    for options in ["--now 23:15", "--delay ceremony=90"] {
      expect not late_garden(options).stdout.contains(spare_heading)
    }
  })
}

test "late refuses bad input" {
  with_command(() => {
    for options in ["--now 6:00", "--now 01:00", "--now 24:00", "--now 18:00+7", "--up-to -1"] {
      answer = late_garden(options)
      expect answer.exit_code == 2 and answer.stdout == ""
    }

    for option in ["--delay", "--length"] {
      expect late_garden("{option} cake=10") == refused(`no event is named "cake"`)
      for value in ["dinner", "dinner=-5", "dinner=long", "dinner=10081"] {
        expect late_garden("{option} {value}")
          == refused("{option} needs EVENT=MINUTES, from 0 to a week, and not \"{value}\"")
      }

      expect late_garden("{option} dinner=10080")
        == refused(`"dinner" ends more than a week after the wedding day begins`)
    }
  })
}

test "the advised lengths, given back, make the advised total" {
  with_command(() => {
    answer = late_garden("--delay ceremony=45 --now 16:45 --length cocktails=40 --length dinner=85")
    expect answer.exit_code == 0 and answer.stdout.contains("\nTotal: 21,745.00,")
    expect_advice(answer, no_cuts, after: " to spare")
  })
}

test "late doesn't cut into the past, or cut a given length on a day that's possible" {
  (options, advice) = each(
    (
      "--delay ceremony=45 --now 18:25",
      cuts(
        ["cocktails by 10 min, to 50", "dinner by 15 min, to 85", "party by 10 min, to 150"],
        "21,745.00",
      ),
    ),
    (
      "--delay ceremony=45 --now 18:35",
      cuts(["dinner by 15 min, to 85", "party by 20 min, to 140"], "21,970.00"),
    ),
    ("--length dinner=130 --now 19:00", cuts(["party by 30 min, to 130"], "22,150.00")),
  )

  with_command(() => {
    answer = late_garden(options)
    expect answer.exit_code == 0
    expect_advice(answer, advice, after: " to spare")
  })
}

test "an impossible day has no time to spare, and exits with 1 though cuts save it" {
  expected = """
    Impossible, whatever the budget:
      ride home ends at 00:35+1, past the hard curfew of 00:30+1
      venue finishes at 00:30+1, past the hard curfew of 00:15+1
    As planned: 21,745.00

    Cut cocktails by 20 min, to 40
    Cut dinner by 15 min, to 85
    Cut party by 35 min, to 125
    With these cuts: 22,210.00

    """
  with_command(() => {
    answer = late_garden("--delay ceremony=90")
    expect answer.exit_code == 1 and answer.stdout.ends_with(expected)
  })
}

test "late says when even every cut isn't enough" {
  every_cut = cuts(
    ["cocktails by 20 min, to 40", "dinner by 15 min, to 85", "party by 40 min, to 120"],
    "25,040.00",
  )
  (delay, advice) = each((150, every_cut), (151, "No cuts can make the day possible"))
  with_command(() => {
    answer = late_garden("--delay ceremony={delay}")
    expect answer.exit_code == 1
    expect_advice(answer, advice, after: "\nAs planned: 21,745.00")
  })
}

test "an event that was given a length is cut if nothing else can save the day" {
  (options, advice) = each(
    ("--length party=230 --now 22:45", cuts(["party by 60 min, to 170"], "21,805.00")),
    ("--length party=230 --now 22:45 --step 25", cuts(["party by 65 min, to 165"], "21,805.00")),
    ("--length party=230 --now 23:45", cuts(["party by 5 min, to 225"], "23,825.00")),
    (
      "--length dinner=195 --length party=137 --now 21:00",
      cuts(["dinner by 15 min, to 180", "party by 17 min, to 120"], "24,350.00"),
    ),
  )

  with_command(() => {
    answer = late_garden(options)
    expect answer.exit_code == 1
    expect_advice(answer, advice)
  })
}

test "a cut to a given length can be given back after it" {
  with_command(() => {
    answer = late_garden("--length party=230 --now 22:45 --length party=170")
    expect answer.exit_code == 0 and answer.stdout.contains("\nTotal: 21,805.00,")
    expect_advice(answer, no_cuts)
  })
}

test "a given length isn't cut into the past, or with no shortest length" {
  (plan, now) = each((garden_with_cuts(), "23:46"), (copy garden, "22:45"))
  with_command(() => {
    answer = run_command("late - --length party=230 --now {now}", input: plan)
    expect answer.exit_code == 1
    expect_advice(answer, cannot_be_saved)
  })
}

test "a given length is kept if the day can be possible with it, at any price" {
  with_command(() => {
    long_dinner = late_garden("--length dinner=195 --now 21:00")
    expect_advice(long_dinner, cuts(["party by 35 min, to 125"], "24,890.00"))

    long_party = late_garden("--length party=225 --now 22:45")
    expect long_party.stdout.contains("\nTotal: 23,825.00,")
    expect_advice(long_party, no_cuts)
  })
}

test "a step rounds each time to spare down, even one that's a lower bound" {
  expected = """
    As planned: 21,745.00

    With no cuts, and one event at a time:
    portraits: 30 min to spare
    ride in: 0 min to spare
    ceremony: 0 min to spare
    cocktails: 0 min to spare
    dinner: 0 min to spare
    first dance: 0 min to spare
    party: 0 min to spare
    ride home: 0 min to spare

    No cuts are advised

    """
  with_command(() => {
    expect late_garden("--step 15").stdout.ends_with(expected)
    expect late_garden("--step 15 --up-to 20").stdout
      .ends_with(expected.replace("30 min", "at least 15 min"))
  })
}

test "a step rounds the cuts up, and the last step counts" {
  expected = """
    Total: 23,480.00, which is 480.00 over the budget of 23,000.00
    As planned: 21,745.00

    With no cuts, and one event at a time:
    ceremony: 0 min to spare
    cocktails: 0 min to spare
    dinner: 0 min to spare
    first dance: 5 min to spare
    party: 5 min to spare
    ride home: 5 min to spare

    Cut cocktails by 20 min, to 40
    Cut dinner by 5 min, to 95
    With these cuts: 21,745.00

    """
  unrounded = expected
    .replace(": 0 min", ": 2 min")
    .replace(": 5 min", ": 7 min")
    .replace("5 min, to 95", "3 min, to 97")
  with_command(() => {
    answer = late_garden("--delay ceremony=33 --now 16:35 --step 5")
    expect answer.exit_code == 0 and answer.stdout.ends_with(expected)
    expect rows(answer).has("ceremony 16:33 to 17:13 33 min late")

    exact = late_garden("--delay ceremony=33 --now 16:35 --step 5 --step 1")
    expect exact.stdout.ends_with(unrounded)
    expect exact == late_garden("--delay ceremony=33 --now 16:35")
  })
}

test "a step doesn't round a length that was given" {
  expected = """
    Total: 23,480.00, which is 480.00 over the budget of 23,000.00
    As planned: 21,745.00

    With no cuts, and one event at a time:
    dinner: 0 min to spare
    first dance: 0 min to spare
    party: 0 min to spare
    ride home: 0 min to spare

    Cut party by 30 min, to 130
    With these cuts: 21,970.00

    """
  with_command(() => {
    answer = late_garden("--length dinner=123 --now 19:00 --step 10")
    expect answer.stdout.ends_with(expected) and rows(answer).has("dinner 18:00 to 20:03")
    expect rows(late_garden("--length dinner=123 --now 19:00")).has("Cut party by 23 min, to 137")
  })
}

test "an impossible day stays so with a step" {
  rounded = cuts(
    ["cocktails by 20 min, to 40", "dinner by 15 min, to 85", "party by 35 min, to 125"],
    "22,210.00",
  )
  (delay, advice) = each((88, rounded), (151, "No cuts can make the day possible"))
  with_command(() => {
    answer = late_garden("--delay ceremony={delay} --step 5")
    expect answer.exit_code == 1 and answer.stdout.contains("\nImpossible")
    expect_advice(answer, advice, after: "\nAs planned: 21,745.00")
  })
}

test "the total with the cuts is for the rounded ones" {
  plan = `{"events": [{"name": "party", "at": "20:00", "minutes": 120, "shortest_minutes": 60}],`
    + `"contracts": [{"vendor": "band", "events": ["party"], "base_price": 1000,`
    + `"included_minutes": 60, "overtime": {"block_minutes": 10, "block_price": 50}}]}`
  (step, to, total) = each((7, 113, "1,300.00"), (20, 100, "1,250.00"))
  with_command(() => {
    answer = run_command("late - --delay party=7 --step {step}", input: plan)
    expect answer.stdout.contains("\nTotal: 1,350.00\nAs planned: 1,300.00\n")
    expect_advice(answer, cuts(["party by {step} min, to {to}"], total))
  })
}

test "a cut isn't rounded if that would lose its saving" {
  (terms, exit_code) = each(("", 0), (`, "hard_curfew": "15:42"`, 1))
  (step, cut) = each((10, "3 min, to 27"), (5, "5 min, to 25"))
  plan = photos_and_send_off.replace(`"garden"`, `"garden"` + terms)
  with_command(() => {
    answer = run_command("late - --delay photos=15 --step {step}", input: plan)
    expect answer.exit_code == exit_code
    expect_advice(answer, cuts(["photos by {cut}"], "1,150.00"))
  })
}

test "a cut isn't advised if the others meet the goal without it" {
  step = each("", " --step 5")
  with_command(() => {
    answer = run_command("late - --delay party=10{step}", input: rides_that_cost_more_if_cut)
    expect answer.stdout.contains("\nTotal: 1,250.00\nAs planned: 1,100.00\n")
    expect_advice(answer, cuts(["party by 10 min, to 50"], "1,100.00"))
  })
}

test "a step is a whole number from 1 to 60, and only late takes one" {
  with_command(() => {
    for command in [
      "late - --step 0", "late - --step 61", "late - --step 2.5", "late - --step -5",
      "bill - --step 5", "slack - --step 5",
    ] {
      answer = run_command(command, input: garden_with_cuts())
      expect answer.exit_code == 2 and answer.stdout == "" and answer.stderr.contains("--step")
    }

    expect late_garden("--step 60").exit_code == 0
  })
}

fn late_command(story: Story) -> Text {
  var command = "late - --up-to 30"
  for (name, minutes) in story.delays { command += " --delay {name}={minutes}" }
  for (name, minutes) in story.lengths { command += " --length {name}={minutes}" }
  if story.now is some(minute) { command += " --now {Time { minute }}" }
  command
}

test "late prints the model's total, time to spare and cuts" (seed: u64, drawn: Step) {
  set_time_limit(120s)
  story = random_story(seed)
  (option, step) = each(("", 1), (" --step {drawn}", Int(drawn)))
  command = late_command(story) + option
  with_command(() => {
    answer = run_command(command, input: json.encode(story.draft))
    if not story.has_late_day() {
      expect answer.exit_code == if story.is_too_late() { 2 } else { 1 }
      expect not answer.stdout.contains("As planned")
      return
    }

    if story.day().total() is some(total) {
      expect answer.exit_code == 0
        and answer.stdout.contains("\nTotal: {total.text().with_commas()}")
    } else {
      expect answer.exit_code == 1 and not answer.stdout.contains("Total")
    }

    expect rows(answer).filter(row => row.ends_with("to spare"))
      == story.time_to_spare(30, step).map(
        ((
          name,
          free,
          is_at_least,
        )) => "{name}: {if is_at_least { "at least " } else { "" }}{free} min to spare"
      )

    (lengths, total) = story.cuts(step) else {
      expect_advice(answer, cannot_be_saved)
      return
    }

    listed = lengths.map(((name, to)) => "{name} by {story.length_of(name) - to} min, to {to}")
    expect rows(answer).count(row => row.starts_with("Cut ")) == listed.size
    if listed.is_empty() {
      expect_advice(answer, no_cuts)
    } else {
      expect_advice(answer, cuts(listed, total.text().with_commas()))
    }
  })
}

test "any times to spare have one heading, and are free if they're used as it says" (seed: u64) {
  set_time_limit(120s)
  story = random_story(seed)
  (command, input) = (late_command(story), json.encode(story.draft))
  with_command(() => {
    answer = run_command(command, input: input)
    spare = rows(answer).filter(row => row.ends_with(" to spare"))
    expect answer.stdout.count(spare_heading) == if spare.is_empty() { 0 } else { 1 }
    if spare.is_empty() { return }
    expect answer.stdout.contains("\n\n{spare_heading}\n{spare.join("\n")}\n\n")

    for row in spare {
      (name, _) = row.cut(':')
      expect story.day().total() is some(total)
        and story.with_length(name, story.length_of(name) + figure(row)).costs_at_most(total)
    }
  })
}

test "a step changes only the figures in the advice, and only to the safe side" (
  seed: u64,
  step: Step,
) {
  set_time_limit(120s)
  story = random_story(seed)
  input = json.encode(story.draft)
  with_command(() => {
    exact = run_command(late_command(story), input: input)
    rounded = run_command("{late_command(story)} --step {step}", input: input)
    expect rounded.exit_code == exact.exit_code and rounded.stderr == exact.stderr
    (before, after) = (exact.stdout.lines(), rounded.stdout.lines())
    expect after.size == before.size
    for at, was in before {
      line = after[at]
      if was.starts_with("Cut ") {
        expect wording(line) == wording(was) and figure(line) >= figure(was)
      } else if was.ends_with(" to spare") {
        expect wording(line) == wording(was) and figure(line) <= figure(was)
      } else if was.starts_with("With these cuts: ") {
        expect line.starts_with("With these cuts: ")
      } else {
        expect line == was
      }
    }
  })
}

fn wording(line: Str) -> Text { line.words().filter(word => word.to_int() is none).join(" ") }

// The first number in a line of advice.
fn figure(line: Str) -> Int {
  line.words().filter_map(word => word.to_int()).first() else panic("advice has a figure")
}
