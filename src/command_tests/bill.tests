// What `bill` prints.

import server/scenarios { CommandResult, run_command }
import ../main { with_command, with_plan_file }
import ./plans { evening, evening_with, rides_with_every_charge }

with scenarios

test "bill shows the timeline, the spans and the charges" {
  expected = """
    Event   Time
    drinks  17:00 to 17:45
    dinner  18:31 to 20:31  31 min late
    dance   20:31 to 23:31  31 min late

    Vendor        On the clock      Overtime
    photographer  17:00 to 20:31    16 min, billed as 1 x 30
    band          20:01 to 23:31    none
    venue         17:00 to 00:01+1  1 min, billed as 1 x 60

    Vendor            Base  Overtime  Late night  Meal breaks  Curfew fees     Total
    photographer  2,000.00    150.00           -            -            -  2,150.00
    band          3,000.00         -           -            -            -  3,000.00
    venue         5,000.00    600.00           -            -       250.00  5,850.00

    Total: 11,000.00

    """
  with_plan_file(evening, () => {
    expect run_command("bill plan --delay dinner=31") == CommandResult { stdout: expected }
  })
}

test "bill shows events in order of time, and every span and kind of charge" {
  expected = """
    Event  Time
    a=b    15:05 to 15:45  5 min late
    home   22:10 to 22:55  10 min late

    Vendor   On the clock    Overtime
    shuttle  15:05 to 15:45  10 min, billed as 1 x 30
    shuttle  22:10 to 22:55  45 min, billed as 2 x 30

    Vendor     Base  Overtime  Late night  Meal breaks  Curfew fees   Total
    shuttle  600.00    180.00       30.00        15.00        20.00  845.00

    Total: 845.00

    """
  with_command(() => {
    expect run_command("bill - --delay a=b=5 --delay home=10", input: rides_with_every_charge)
      == CommandResult { stdout: expected }
  })
}

test "bill compares the total with the budget" {
  with_plan_file(evening_with(`"budget": 10000`), () => {
    expect run_command("bill plan").stdout.ends_with("which is within the budget of 10,000.00\n")
    expect run_command("bill plan --delay dinner=16 --delay dance=21").stdout
      .ends_with("which is 400.00 over the budget of 10,000.00\n")
  })
}

test "an impossible day has each breach listed, and no price" {
  expected = """
    Event   Time
    drinks  17:00 to 17:45
    dinner  18:00 to 20:00
    dance   21:01 to 00:01+1  61 min late

    Impossible, whatever the budget:
      dance ends at 00:01+1, past the hard curfew of 00:00+1
      venue finishes at 00:31+1, past the hard curfew of 00:30+1

    """
  with_command(() => {
    input = evening_with(`"budget": 999999999, "hard_curfew": "00:00+1"`)
    expect run_command("bill - --delay dance=61", input: input)
      == CommandResult { exit_code: 1, stdout: expected }
  })
}
