import ./timeline { Delay }

const dinner = `{"name": "dinner", "at": "18:00", "minutes": 90}`
const dance = `{"name": "dance", "minutes": 60, "after": [{"event": "dinner", "gap_minutes": 5}]}`
const band = `{"vendor": "band", "events": ["dance"], "base_price": 900.50, "included_minutes": 60, "overtime": {"block_minutes": 30, "block_price": 100}}`

fn load(events: [Str], contracts: [Str]) -> Plan {
  Plan.from_json(
    `{"events": [` + events.join(",") + `], "contracts": [` + contracts.join(",") + "]}"
  )
}

// Returns the message with which a plan is refused.
fn refusal(events: [Str], contracts: [Str]) -> Text {
  _ = load(events, contracts) catch e { return "{e}" }
  "accepted"
}

test "an event may be listed before the one that it follows" {
  plan = load([dance, dinner], [band])
  expect plan.events.map(event => "{event.name} {event.earliest}")
    == ["dinner 18:00", "dance 19:35"]
  expect plan.find_event("dance") == 1 and plan.find_event("cake") is none
  expect plan.bookings[0].events == [1] and plan.bookings[0].contract.base_price == 900.50
}

test "a linked event's delay is counted from its planned start" {
  times = schedule(load([dinner, dance], []).events, [Delay { event: 1, minutes: 10 }])
  expect "{times[1]}" == "19:45 to 20:45"
}

test "names have to be distinct, and known" {
  expect refusal([dinner, dinner], []) == `two events are named "dinner"`
  expect refusal([dinner, dance], [band, band]) == `two contracts are with "band"`
  expect refusal([dance], []) == `"dance" refers to "dinner", which isn't an event`
  expect refusal([dinner], [band]) == `"band" refers to "dance", which isn't an event`
  expect refusal([dinner], [band.replace(`"dance"`, "")])
    == `the contract with "band" names no events`
}

test "every event needs a start that can be worked out" {
  expect load([`{"name": "cake", "minutes": 5}`], []) fails Problem.no_start("cake")
  expect refusal([dance, `{"name": "dinner", "minutes": 5, "after": [{"event": "dance"}]}`], [])
    == "these events wait for each other: dance, dinner"
  expect refusal([dance.replace("dinner", "dance")], [])
    == "these events wait for each other: dance"
}

test "a plan that's too large to price is refused" {
  expect load([dinner.replace("90", "10000")], []) fails Problem.too_late("dinner")
  expect load([dinner, dance], List.filled(1001, band)) fails Problem.too_many_contracts
}

test "a bad term is refused" {
  late = `100, "late_night": [{"from": "23:00", "block_price": `
  (good, bad) = each(
    ("30", "0"),
    ("900.50", "-1"),
    ("900.50", "900.505"),
    ("60", `60, "set_up_minutes": 30`),
    ("100", late + "99}]"),
    ("100", late + `150}, {"from": "23:00", "block_price": 200}]`),
  )

  expect load([dinner, dance], [band.replace("100", late + "150}]")]).bookings.size == 1
  expect load([dinner, dance], [band.replace(good, bad)]) fails json.Error { .. }
}
