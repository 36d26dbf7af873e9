// The timeline and the bill that `late` prints.

import server/scenarios { CommandResult, run_command }
import ../main { late_garden, with_command }
import ./answers { rows }
import ./plans { evening_with, garden, rides_that_nearly_join }

with scenarios

test "late has bill's timeline, with each vendor on the clock from their call time" {
  expected = """
    Vendor        On the clock    Overtime
    venue         15:00 to 23:45  15 min, billed as 1 x 60
    photographer  13:45 to 20:35  20 min, billed as 1 x 30
    band          16:05 to 23:30  25 min, billed as 1 x 30
    caterer       15:50 to 21:00  none
    shuttle       14:45 to 15:30  none
    shuttle       22:30 to 23:50  35 min, billed as 2 x 30

    Vendor            Base  Overtime  Late night  Meal breaks  Curfew fees     Total
    venue         8,000.00    750.00           -            -       400.00  9,150.00
    photographer  3,200.00    225.00           -        45.00            -  3,470.00
    band          4,500.00    300.00           -            -            -  4,800.00
    caterer       5,400.00         -           -       180.00            -  5,580.00
    shuttle         600.00    120.00           -            -            -    720.00

    Total: 23,720.00, which is 720.00 over the budget of 23,000.00
    As planned: 21,745.00

    With no cuts, and one event at a time:
    ceremony: 5 min to spare
    cocktails: 5 min to spare
    dinner: 5 min to spare
    first dance: 5 min to spare
    party: 5 min to spare
    ride home: 25 min to spare

    Cut cocktails by 20 min, to 40
    Cut dinner by 15 min, to 85
    With these cuts: 21,745.00

    """
  with_command(() => {
    (timeline, _) = run_command("bill - --delay ceremony=45", input: garden).stdout.cut_text("\n\n")
    expect late_garden("--delay ceremony=45 --now 16:45")
      == CommandResult { stdout: "{timeline}\n\n{expected}" }
  })
}

test "a longer event pushes the rest, and a shorter one doesn't pull them" {
  with_command(() => {
    longer = late_garden("--length dinner=85 --length dinner=130")
    expect rows(longer).has("first dance 20:20 to 20:30 30 min late")
    expect longer.stdout.contains("\nTotal: 23,660.00,")

    shorter = rows(late_garden("--length dinner=85"))
    expect shorter.has("dinner 18:00 to 19:25") and shorter.has("first dance 19:50 to 20:00")
    expect shorter.has("dinner: 15 min to spare")
  })
}

test "late joins spans that come less than a release gap apart" {
  (options, spans, total) = each(
    (
      `--delay "ride in=20"`,
      "15:00 to 16:00  60 min, billed as 2 x 30\nshuttle  17:00 to 17:40  40 min, billed as 2 x 30",
      "900.00",
    ),
    (`--delay "ride in=21"`, "15:00 to 17:40  160 min, billed as 6 x 30", "1,100.00"),
    (
      `--delay "ride in=21" --delay "ride home=30"`,
      "15:00 to 18:10  190 min, billed as 7 x 30",
      "1,200.00",
    ),
  )

  with_command(() => {
    printed = run_command("late - {options}", input: rides_that_nearly_join).stdout
    expect printed.contains("Overtime\nshuttle  {spans}\n\n")
    expect printed.contains("\nTotal: {total}\nAs planned: 900.00\n")
  })
}

test "late gives a plan that's impossible as written just the answer of slack" {
  input = evening_with(`"hard_curfew": "22:00"`)
  options = each("", "--delay dance=30", "--length dance=10")
  with_command(() => {
    answer = run_command("late - {options}", input: input)
    expect answer.exit_code == 1 and answer == run_command("slack -", input: input)
  })
}
