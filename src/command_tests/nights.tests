// A late-night rate or a curfew fee lasts for one night, and a hard curfew never lifts.

import server/scenarios { CommandResult, run_command }
import ../main { with_command }
import ./plans { weekend }

with scenarios

// Returns the caterer's overtime, late night, meal breaks, curfew fees and total, as `bill` shows.
fn caterer_charges(plan: Str) -> Text {
  printed = run_command("bill -", input: plan).stdout
  row = printed.lines().last_where(line => line.starts_with("caterer")) else return printed
  row.words().list()[2..].join(" ")
}

test "the next day's brunch isn't billed as a late night" {
  with_command(() => { expect caterer_charges(weekend) == "200.00 - - - 1,200.00" })
}

test "a night ends at 06:00" {
  with_command(() => {
    expect caterer_charges(weekend.replace("10:00+1", "04:30+1"))
      == "200.00 50.00 - 400.00 1,650.00"
    expect caterer_charges(weekend.replace("10:00+1", "05:59+1")) == "200.00 - - 400.00 1,600.00"
    expect caterer_charges(weekend.replace("10:00+1", "06:00+1")) == "200.00 - - - 1,200.00"
  })
}

test "the morning doesn't end a span, or change how its blocks are counted" {
  plan = weekend.replace(` "release_gap_minutes": 240,`, "")
  with_command(() => {
    expect caterer_charges(plan) == "3,000.00 700.00 - 400.00 5,100.00"
    expect run_command("bill -", input: plan).stdout
      .contains("\ncaterer  18:00 to 12:00+1  900 min, billed as 30 x 30\n")
  })
}

test "a second night needs its own rate and fee" {
  one_night = weekend.replace("10:00+1", "22:00+1")
  two_nights = one_night
    .replace("150}", `150}, {"from": "23:00+1", "block_price": 150}`)
    .replace("400}", `400}, {"after": "23:00+1", "price": 400}`)
  with_command(() => {
    expect caterer_charges(one_night) == "200.00 - - - 1,200.00"
    expect caterer_charges(two_nights) == "200.00 100.00 - 400.00 1,700.00"
  })
}

test "slack shows where the night's fee begins, though brunch comes later" {
  expected = """
    Total: 1,200.00

    dinner at 18:00: 180 min of free slack
      +181 min  1,600.00  caterer curfew fees +400.00

    """
  with_command(() => {
    expect run_command("slack - --event dinner --up-to 240", input: weekend)
      == CommandResult { stdout: expected }
  })
}

test "a hard curfew doesn't lift in the morning" {
  plan = `{"hard_curfew": "23:30",` + weekend.trim_prefix("\{")
  with_command(() => {
    answer = run_command("bill -", input: plan)
    expect answer.exit_code == 1
    expect answer.stdout.ends_with("  brunch ends at 12:00+1, past the hard curfew of 23:30\n")
  })
}
