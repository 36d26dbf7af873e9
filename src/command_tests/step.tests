// How `--step` rounds the advice of `late`.

import server/scenarios { run_command }
import ../main { late_garden, with_command }
import ./answers { cannot_be_saved, cuts, expect_advice, rows }
import ./plans { garden, garden_with_cuts, photos_and_send_off }

with scenarios

test "a step is a whole number from 1 to 60, and only late takes one" {
  with_command(() => {
    for command in [
      "late - --step 0", "late - --step 61", "late - --step 2.5", "late - --step -5",
      "bill - --step 5", "slack - --step 5",
    ] {
      answer = run_command(command, input: garden_with_cuts())
      expect answer.exit_code == 2 and answer.stdout == "" and answer.stderr.contains("--step")
    }

    expect late_garden("--step 60").exit_code == 0
  })
}

test "a step rounds each time to spare down, even one that's a lower bound" {
  expected = """
    As planned: 21,745.00

    With no cuts, and one event at a time:
    portraits: 30 min to spare
    ride in: 0 min to spare
    ceremony: 0 min to spare
    cocktails: 0 min to spare
    dinner: 0 min to spare
    first dance: 0 min to spare
    party: 0 min to spare
    ride home: 0 min to spare

    No cuts are advised

    """
  with_command(() => {
    expect late_garden("--step 15").stdout.ends_with(expected)
    expect late_garden("--step 15 --up-to 20").stdout
      .ends_with(expected.replace("30 min", "at least 15 min"))
  })
}

test "a step rounds the cuts up, and the last step counts" {
  expected = """
    Total: 23,480.00, which is 480.00 over the budget of 23,000.00
    As planned: 21,745.00

    With no cuts, and one event at a time:
    ceremony: 0 min to spare
    cocktails: 0 min to spare
    dinner: 0 min to spare
    first dance: 5 min to spare
    party: 5 min to spare
    ride home: 5 min to spare

    Cut cocktails by 20 min, to 40
    Cut dinner by 5 min, to 95
    With these cuts: 21,745.00

    """
  unrounded = expected
    .replace(": 0 min", ": 2 min")
    .replace(": 5 min", ": 7 min")
    .replace("5 min, to 95", "3 min, to 97")
  with_command(() => {
    answer = late_garden("--delay ceremony=33 --now 16:35 --step 5")
    expect answer.exit_code == 0 and answer.stdout.ends_with(expected)
    expect rows(answer).has("ceremony 16:33 to 17:13 33 min late")

    exact = late_garden("--delay ceremony=33 --now 16:35 --step 5 --step 1")
    expect exact.stdout.ends_with(unrounded)
    expect exact == late_garden("--delay ceremony=33 --now 16:35")
  })
}

test "a step doesn't round a length that was given" {
  expected = """
    Total: 23,480.00, which is 480.00 over the budget of 23,000.00
    As planned: 21,745.00

    With no cuts, and one event at a time:
    dinner: 0 min to spare
    first dance: 0 min to spare
    party: 0 min to spare
    ride home: 0 min to spare

    Cut party by 30 min, to 130
    With these cuts: 21,970.00

    """
  with_command(() => {
    answer = late_garden("--length dinner=123 --now 19:00 --step 10")
    expect answer.stdout.ends_with(expected) and rows(answer).has("dinner 18:00 to 20:03")
    expect rows(late_garden("--length dinner=123 --now 19:00")).has("Cut party by 23 min, to 137")
  })
}

test "an impossible day stays so with a step" {
  rounded = cuts(
    ["cocktails by 20 min, to 40", "dinner by 15 min, to 85", "party by 35 min, to 125"],
    "22,210.00",
  )
  (delay, advice) = each((88, rounded), (151, cannot_be_saved))
  with_command(() => {
    answer = late_garden("--delay ceremony={delay} --step 5")
    expect answer.exit_code == 1 and answer.stdout.contains("\nImpossible")
    expect_advice(answer, advice, after: "\nAs planned: 21,745.00")
  })
}

test "the total with the cuts is for the rounded ones" {
  plan = `{"events": [{"name": "party", "at": "20:00", "minutes": 120, "shortest_minutes": 60}],`
    + `"contracts": [{"vendor": "band", "events": ["party"], "base_price": 1000,`
    + `"included_minutes": 60, "overtime": {"block_minutes": 10, "block_price": 50}}]}`
  (step, to, total) = each((7, 113, "1,300.00"), (20, 100, "1,250.00"))
  with_command(() => {
    answer = run_command("late - --delay party=7 --step {step}", input: plan)
    expect answer.stdout.contains("\nTotal: 1,350.00\nAs planned: 1,300.00\n")
    expect_advice(answer, cuts(["party by {step} min, to {to}"], total))
  })
}

test "a cut isn't rounded if that would lose its saving" {
  (terms, exit_code) = each(("", 0), (`, "hard_curfew": "15:42"`, 1))
  (step, cut) = each((10, "3 min, to 27"), (5, "5 min, to 25"))
  plan = photos_and_send_off.replace(`"garden"`, `"garden"` + terms)
  with_command(() => {
    answer = run_command("late - --delay photos=15 --step {step}", input: plan)
    expect answer.exit_code == exit_code
    expect_advice(answer, cuts(["photos by {cut}"], "1,150.00"))
  })
}
