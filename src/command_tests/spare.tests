// The times to spare that `late` prints.

import server/scenarios
import ../main { late_garden, with_command }
import ./answers { expect_advice, no_cuts, spare_heading }

with scenarios

test "late lists the time to spare of a day that's on time" {
  expected = """
    Total: 21,745.00, which is within the budget of 23,000.00
    As planned: 21,745.00

    With no cuts, and one event at a time:
    portraits: 35 min to spare
    ride in: 0 min to spare
    ceremony: 10 min to spare
    cocktails: 10 min to spare
    dinner: 0 min to spare
    first dance: 0 min to spare
    party: 0 min to spare
    ride home: 0 min to spare

    No cuts are advised

    """
  with_command(() => {
    expect late_garden("").stdout.ends_with(expected)
    expect late_garden("--up-to 20").stdout.ends_with(expected.replace("35 min", "at least 20 min"))
  })
}

test "late lists no time to spare for an event that's over" {
  with_command(() => {
    expect late_garden("--delay ceremony=45 --now 18:34").stdout
      .contains("21,745.00\n\n{spare_heading}\ncocktails: 5")
    expect late_garden("--delay ceremony=45 --now 18:35").stdout
      .contains("21,745.00\n\n{spare_heading}\ndinner: 5")
    expect_advice(late_garden("--now 00:30+1"), no_cuts, after: "\nAs planned: 21,745.00")
  })
}

test "late warns that time to spare may not be free once the cuts are made" {
  late = "--delay ceremony=45 --now 16:45"
  with_command(() => {
    expect late_garden("{late} --length cocktails=40 --length dinner=85 --length party=165").stdout
      .contains("\nTotal: 21,805.00,")
    expect late_garden(late).stdout.contains("\n\n{spare_heading}\nceremony: 5 min to spare\n")
  })
}

test "the warning is printed just when there's a time to spare, even with no cuts" {
  with_command(() => {
    spare = "\n\n{spare_heading}\nride home: 0 min to spare"
    expect_advice(late_garden("--now 23:00"), no_cuts, after: spare)
    for options in ["--now 23:15", "--delay ceremony=90"] {
      expect not late_garden(options).stdout.contains(spare_heading)
    }
  })
}
