// What `slack` prints.

import server/scenarios { CommandResult, run_command }
import ../main { with_command, with_plan_file }
import ./plans { evening, evening_with, rides_with_every_charge }

with scenarios

test "slack lists an event's jumps, its cutoff and when to prebook" {
  expected = """
    Total: 10,000.00, which is within the budget of 11,000.00

    dinner at 18:00: 15 min of free slack
      +16 min   10,150.00  photographer overtime +150.00
      +21 min   10,400.00  venue curfew fees +250.00
      +31 min   11,000.00  venue overtime +600.00
      +46 min   11,150.00  photographer overtime +150.00 (over budget)
      +61 min  impossible  venue finishes at 00:31+1, past the hard curfew of 00:30+1
      Prebooking another hour of venue saves 150.00 at +31 to +60 min

    """
  with_command(() => {
    input = evening_with(`"budget": 11000`).replace("5000", `5000, "prebook_hour_price": 450`)
    expect run_command("slack - --event dinner", input: input) == CommandResult { stdout: expected }
  })
}

test "slack covers every event, and says when there may be more" {
  expected = """
    Total: 10,000.00

    drinks at 17:00: at least 20 min of free slack

    dinner at 18:00: 15 min of free slack
      +16 min  10,150.00  photographer overtime +150.00

    dance at 20:00: at least 20 min of free slack

    """
  with_plan_file(evening, () => {
    expect run_command("slack plan --up-to 20") == CommandResult { stdout: expected }
  })
}

test "slack shows events in order of time, and every cause and saving" {
  expected = """
    Total: 795.00

    a=b at 15:00: at least 120 min of free slack
      Prebooking another hour of shuttle saves 80.00 at +0 to +120 min

    home at 22:00: 9 min of free slack
      +10 min  845.00  shuttle late night +30.00, shuttle curfew fees +20.00
      +40 min  875.00  shuttle late night +30.00
      Prebooking another hour of shuttle saves 80.00 at +0 to +9 min
      Prebooking another hour of shuttle saves 110.00 at +10 to +39 min
      Prebooking another hour of shuttle saves 140.00 at +40 to +120 min

    """
  with_command(() => {
    expect run_command("slack -", input: rides_with_every_charge)
      == CommandResult { stdout: expected }
  })
}

test "slack shows a fall in the total, advice for one delay, and each breach at the cutoff" {
  // The band's included hour moves with the toast, and the dance follows 10 idle minutes later.
  plan = `{"hard_curfew": "19:05", "events": [{"name": "toast", "at": "18:00", "minutes": 5},`
    + `{"name": "dance", "at": "18:15", "minutes": 46, "after": [{"event": "toast"}]}],`
    + `"contracts": [{"vendor": "band", "events": ["toast", "dance"], "base_price": 900,`
    + `"included_minutes": 60, "overtime": {"block_minutes": 30, "block_price": 200},`
    + `"prebook_hour_price": 150, "hard_curfew": "19:05"}]}`
  expected = """
    Total: 1,100.00

    toast at 18:00: 14 min of free slack
       +1 min      900.00  band overtime -200.00
      +15 min  impossible  dance ends at 19:06, past the hard curfew of 19:05; band finishes at 19:06, past the hard curfew of 19:05
      Prebooking another hour of band saves 50.00 at +0 min

    """
  with_command(() => {
    expect run_command("slack - --event toast", input: plan) == CommandResult { stdout: expected }
  })
}

test "slack reports a day that's impossible as planned" {
  expected = """
    Impossible, whatever the budget:
      dance ends at 23:00, past the hard curfew of 22:00

    """
  with_command(() => {
    expect run_command("slack -", input: evening_with(`"hard_curfew": "22:00"`))
      == CommandResult { exit_code: 1, stdout: expected }
  })
}
