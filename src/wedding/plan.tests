import ./timeline { Delay }

const dinner = `{"name": "dinner", "at": "18:00", "minutes": 90}`
const dance = `{"name": "dance", "minutes": 60, "after": [{"event": "dinner", "gap_minutes": 5}]}`
const band = `{"vendor": "band", "events": ["dance"], "base_price": 900.50, "included_minutes": 60, "overtime": {"block_minutes": 30, "block_price": 100}}`

fn load(events: [Str], contracts: [Str]) -> Plan {
  Plan.from_json(
    `{"events": [` + events.join(",") + `], "contracts": [` + contracts.join(",") + "]}"
  )
}

// Returns the message with which a plan is refused.
fn refusal(events: [Str], contracts: [Str]) -> Text {
  _ = load(events, contracts) catch e { return "{e}" }
  "accepted"
}

test "an event may be listed before the one that it follows" {
  plan = load([dance, dinner], [band])
  expect plan.events.map(event => "{event.name} {event.earliest}")
    == ["dinner 18:00", "dance 19:35"]
  expect plan.find_event("dance") == 1 and plan.find_event("cake") is none
  expect plan.bookings[0].events == [1] and plan.bookings[0].contract.base_price == 900.50
}

test "a linked event's delay is counted from its planned start" {
  times = schedule(load([dinner, dance], []).events, [Delay { event: 1, minutes: 10 }])
  expect "{times[1]}" == "19:45 to 20:45"
}

test "names have to be distinct, and known" {
  expect refusal([dinner, dinner], []) == `two events are named "dinner"`
  expect refusal([dinner, dance], [band, band]) == `two contracts are with "band"`
  expect refusal([dance], []) == `"dance" refers to "dinner", which isn't an event`
  expect refusal([dinner], [band]) == `"band" refers to "dance", which isn't an event`
  expect refusal([dinner], [band.replace(`"dance"`, "")])
    == `the contract with "band" names no events`
}

test "every event needs a start that can be worked out" {
  expect load([`{"name": "cake", "minutes": 5}`], []) fails Problem.no_start("cake")
  expect refusal([dance, `{"name": "dinner", "minutes": 5, "after": [{"event": "dance"}]}`], [])
    == "these events wait for each other: dance, dinner"
  expect refusal([dance.replace("dinner", "dance")], [])
    == "these events wait for each other: dance"
}

test "a plan that's too large to price is refused" {
  expect load([dinner.replace("90", "10000")], []) fails Problem.too_late("dinner")
  expect load([dinner, dance], List.filled(1001, band)) fails Problem.too_many_contracts
}

test "an event that a link pushes past the week is named" {
  expect load([dinner.replace("18:00", "22:00+6"), dance], []) fails Problem.too_late("dance")
}

test "a bad term is refused" {
  late = `100, "late_night": [{"from": "23:00", "block_price": `
  (good, bad) = each(
    ("30", "0"),
    ("900.50", "-1"),
    ("900.50", "900.505"),
    ("60", `60, "set_up_minutes": 30`),
    ("100", late + "99}]"),
    ("100", late + `150}, {"from": "23:00", "block_price": 200}]`),
  )

  expect load([dinner, dance], [band.replace("100", late + "150}]")]).bookings.size == 1
  expect load([dinner, dance], [band.replace(good, bad)]) fails json.Error { .. }
}

test "a plan may be as large as its limits" {
  last_hour = dinner.replace("18:00", "23:00+6")
  expect refusal([last_hour.replace("90", "60")], []) == "accepted"
  expect refusal([last_hour.replace("90", "61")], [])
    == `"dinner" ends more than a week after the wedding day begins`

  bands = List.filled_by(1000, number => band.replace("band", "band {number}"))
  expect refusal([dinner, dance], [bands.join(",")]) == "accepted"
}

// Whether some of the events can never start, since each waits for another of them.
fn is_stuck(events: [DraftEvent]) -> Bool {
  var started = Set<Text>()
  for _ in events {
    for event in events {
      if event.after.all(link => started.has(link.event)) { started.add(event.name) }
    }
  }

  started.size < events.size
}

// Whether each named event waits for the next, and the last for the first.
fn is_cycle(names: [Text], events: [DraftEvent]) -> Bool {
  names.size > 0 and every at, name in names {
    next = names[(at + 1) % names.size]
    events.any(event => event.name == name and event.after.any(link => link.event == next))
  }
}

test "of all the ways to link four events, just those with a cycle are refused" {
  for links in 0..1 << 16 {
    events = List.filled_by(4, id => DraftEvent {
      name: "e{id}",
      minutes: 10,
      at: Time { minute: 600 },
      after: [0, 1, 2, 3]
        .filter(other => ((links >> (4 * id + other)) & 1) == 1)
        .map(other => DraftLink { event: "e{other}" }),
    })

    if is_stuck(events) {
      expect Plan.of(Draft { events }) fails Problem.cycle(names) and is_cycle(names, events)
    } else {
      expect Plan.of(Draft { events }).events.size == 4
    }
  }
}

test "a curfew or a link can't be lost to a misspelled or repeated field" {
  valid = `{"hard_curfew": "23:00", "events": [` + dinner + "," + dance + "]}"
  (good, bad) = each(
    ("hard_curfew", "hardCurfew"),
    (`"23:00"`, `"23:00", "hard_curfew": null`),
    ("after", "follows"),
    ("gap_minutes", "gap"),
  )

  expect Plan.from_json(valid).hard_curfew == Time { minute: 1380 }
  expect Plan.from_json(valid.replace(good, bad)) fails json.Error { .. }
}
