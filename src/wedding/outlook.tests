import tasks
import ./contract { Contract, CurfewFee }
import ./plan { Draft, DraftEvent }
import ./samples { dance, dinner, drinks, evening }
import ./units { Time }

fn Outlook.totals(self) -> List<Text> { @jumps.map(jump => "{jump.delay}: {jump.total}") }

test "each jump has its total and its causes, as far as the hard curfew" {
  found = outlook(Plan.of(evening()), dinner, 120)
  expect found.free_slack == 15
  expect found.totals() == ["16: 10150.00", "21: 10400.00", "31: 11000.00", "46: 11150.00"]
  expect found.jumps[1].changes == [Change { vendor: "venue", charge: :curfew_fees, amount: 250 }]
  expect found.cutoff?.delay == 61
}

test "idle time adds to the free slack" {
  expect outlook(Plan.of(evening()), dance, 120).free_slack == 20
  expect outlook(Plan.of(evening()), drinks, 120).free_slack == 35
}

test "free slack stops at the longest delay that was asked about" {
  up_to = each(0, 15)
  expect outlook(Plan.of(evening()), dinner, up_to)
    == Outlook { up_to, free_slack: up_to, jumps: [], cutoff: none, prebooking: [[], [], []] }
}

test "free slack stops at a hard curfew, even if nothing costs more" {
  plan = Plan.of(Draft { ..evening(), hard_curfew: Time { minute: 1385 } })
  expect outlook(plan, dinner, 120).free_slack == 5
}

test "a day that's already impossible has no slack" {
  plan = Plan.of(Draft { ..evening(), hard_curfew: Time { minute: 1379 } })
  expect outlook(plan, drinks, 120) fails Impossible { .. }
}

test "a day that's already impossible has each of its breaches listed" {
  curfew = Time { minute: 1379 }
  var draft = Draft { ..evening(), hard_curfew: curfew }
  draft.contracts[2].hard_curfew = curfew
  expect outlook(Plan.of(draft), drinks, 120) fails Impossible { breaches }
    and breaches == [
      Breach { by: :event("dance"), end: Time { minute: 1380 }, curfew },
      Breach { by: :vendor("venue"), end: Time { minute: 1410 }, curfew },
    ]
}

test "a bill that falls and comes back is still free" {
  // The photographer begins 5 minutes into overtime, which later drinks take away.
  var draft = evening()
  draft.contracts[0].included_minutes = 175
  draft.contracts[0].overtime.block_price = 250
  found = outlook(Plan.of(draft), drinks, 120)
  expect found.totals() == ["5: 10000.00", "36: 10250.00"]
  expect found.free_slack == 75
}

test "free slack ends at the first rise, even if the bill falls again" {
  // Drinks move alone. They end past 17:50 before the photographer's overtime is gone.
  var draft = evening()
  draft.contracts[0].included_minutes = 170
  draft.contracts[1].events = ["drinks"]
  draft.contracts[1].curfew_fees = [CurfewFee { after: Time { minute: 1070 }, price: 150 }]
  found = outlook(Plan.of(draft), drinks, 15)
  expect found.totals() == ["6: 10300.00", "10: 10150.00"]
  expect found.free_slack == 5
}

test "each vendor has the delays at which prebooking is cheaper" {
  var draft = evening()
  draft.contracts[0].prebook_hour_price = 140
  draft.contracts[1].prebook_hour_price = 1
  draft.contracts[2].prebook_hour_price = 450
  expect outlook(Plan.of(draft), dinner, 120).prebooking == [
    [
      Window { first_delay: 16, last_delay: 45, saving: 10 },
      Window { first_delay: 46, last_delay: 60, saving: 160 },
    ],
    [],
    [Window { first_delay: 31, last_delay: 60, saving: 150 }],
  ]
}

// Each vendor drives every ride, and goes off the clock between them, so each ride is a span.
fn shuttles(vendors: Size, rides: Size) -> Plan {
  events = List.filled_by(rides, ride => DraftEvent {
    name: "ride {ride}",
    minutes: 1,
    at: Time { minute: 600 + 5 * ride },
  })

  contracts = List.filled_by(vendors, number => Contract {
    ..evening().contracts[0],
    vendor: "shuttle {number}",
    events: events.map(event => event.name),
    release_gap_minutes: 1,
  })

  Plan.of(Draft { events, contracts })
}

fn outlook_in_2_mb(plan: Plan, event: EventId, up_to: Minutes) -> Outlook {
  tasks.isolated(limits: tasks.Limits { memory: 2 << 20 }, () => outlook(plan, event, up_to))
}

test "a day's outlook for 500 spans fits in little memory" {
  expect outlook_in_2_mb(shuttles(5, 100), 99, 1440).free_slack == 1440
}

type Vendors = Int where 1 <= it <= 5
type Rides = Int where 1 <= it <= 100
type WithinADay = Int where 0 <= it <= 1440

test "an outlook's memory doesn't grow with its spans times its delays" (
  vendors: Vendors,
  rides: Rides,
  delayed: Size,
  up_to: WithinADay,
) {
  expect outlook_in_2_mb(shuttles(vendors, rides), delayed % rides, up_to).cutoff is none
}
