// The cuts that `late` advises.

import server/scenarios { run_command }
import ../main { late_garden, with_command }
import ./answers { cannot_be_saved, cuts, expect_advice, no_cuts }
import ./plans { garden, garden_with_cuts, photos_and_send_off, rides_that_cost_more_if_cut }

with scenarios

test "the advised lengths, given back, make the advised total" {
  with_command(() => {
    answer = late_garden("--delay ceremony=45 --now 16:45 --length cocktails=40 --length dinner=85")
    expect answer.exit_code == 0 and answer.stdout.contains("\nTotal: 21,745.00,")
    expect_advice(answer, no_cuts, after: " to spare")
  })
}

test "late doesn't cut into the past, or cut a given length on a day that's possible" {
  (options, advice) = each(
    (
      "--delay ceremony=45 --now 18:25",
      cuts(
        ["cocktails by 10 min, to 50", "dinner by 15 min, to 85", "party by 10 min, to 150"],
        "21,745.00",
      ),
    ),
    (
      "--delay ceremony=45 --now 18:35",
      cuts(["dinner by 15 min, to 85", "party by 20 min, to 140"], "21,970.00"),
    ),
    ("--length dinner=130 --now 19:00", cuts(["party by 30 min, to 130"], "22,150.00")),
  )

  with_command(() => {
    answer = late_garden(options)
    expect answer.exit_code == 0
    expect_advice(answer, advice, after: " to spare")
  })
}

test "a cut isn't advised if the others meet the goal without it" {
  step = each("", " --step 5")
  with_command(() => {
    answer = run_command("late - --delay party=10{step}", input: rides_that_cost_more_if_cut)
    expect answer.stdout.contains("\nTotal: 1,250.00\nAs planned: 1,100.00\n")
    expect_advice(answer, cuts(["party by 10 min, to 50"], "1,100.00"))
  })
}

test "no cuts are advised if the shortest day costs as much, though a small cut would save" {
  plan = photos_and_send_off.replace(`"shortest_minutes": 10`, `"shortest_minutes": 20`)
  with_command(() => {
    answer = run_command("late - --delay photos=15", input: plan)
    expect answer.stdout.contains("\nTotal: 1,300.00\n")
    expect_advice(answer, no_cuts)
    expect run_command("late - --delay photos=15 --length photos=27", input: plan).stdout
      .contains("\nTotal: 1,150.00\n")
  })
}

test "an impossible day has no time to spare, and exits with 1 though cuts save it" {
  expected = """
    Impossible, whatever the budget:
      ride home ends at 00:35+1, past the hard curfew of 00:30+1
      venue finishes at 00:30+1, past the hard curfew of 00:15+1
    As planned: 21,745.00

    Cut cocktails by 20 min, to 40
    Cut dinner by 15 min, to 85
    Cut party by 35 min, to 125
    With these cuts: 22,210.00

    """
  with_command(() => {
    answer = late_garden("--delay ceremony=90")
    expect answer.exit_code == 1 and answer.stdout.ends_with(expected)
  })
}

test "late says when even every cut isn't enough" {
  every_cut = cuts(
    ["cocktails by 20 min, to 40", "dinner by 15 min, to 85", "party by 40 min, to 120"],
    "25,040.00",
  )
  (delay, advice) = each((150, every_cut), (151, cannot_be_saved))
  with_command(() => {
    answer = late_garden("--delay ceremony={delay}")
    expect answer.exit_code == 1
    expect_advice(answer, advice, after: "\nAs planned: 21,745.00")
  })
}

test "a given length is kept if the day can be possible with it, at any price" {
  with_command(() => {
    long_dinner = late_garden("--length dinner=195 --now 21:00")
    expect_advice(long_dinner, cuts(["party by 35 min, to 125"], "24,890.00"))

    long_party = late_garden("--length party=225 --now 22:45")
    expect long_party.stdout.contains("\nTotal: 23,825.00,")
    expect_advice(long_party, no_cuts)
  })
}

test "an event that was given a length is cut if nothing else can save the day" {
  (options, advice) = each(
    ("--length party=230 --now 22:45", cuts(["party by 60 min, to 170"], "21,805.00")),
    ("--length party=230 --now 22:45 --step 25", cuts(["party by 65 min, to 165"], "21,805.00")),
    ("--length party=230 --now 23:45", cuts(["party by 5 min, to 225"], "23,825.00")),
    (
      "--length dinner=195 --length party=137 --now 21:00",
      cuts(["dinner by 15 min, to 180", "party by 17 min, to 120"], "24,350.00"),
    ),
  )

  with_command(() => {
    answer = late_garden(options)
    expect answer.exit_code == 1
    expect_advice(answer, advice)
  })
}

test "a cut to a given length can be given back after it" {
  with_command(() => {
    answer = late_garden("--length party=230 --now 22:45 --length party=170")
    expect answer.exit_code == 0 and answer.stdout.contains("\nTotal: 21,805.00,")
    expect_advice(answer, no_cuts)
  })
}

test "a given length isn't cut into the past, or with no shortest length" {
  (plan, now) = each((garden_with_cuts(), "23:46"), (copy garden, "22:45"))
  with_command(() => {
    answer = run_command("late - --length party=230 --now {now}", input: plan)
    expect answer.exit_code == 1
    expect_advice(answer, cannot_be_saved)
  })
}
