import ./contract { LateRate }
import ./samples { evening }
import ./timeline { Delay }

const dinner = `{"name": "dinner", "at": "18:00", "minutes": 90}`
const dance = `{"name": "dance", "minutes": 60, "after": [{"event": "dinner", "gap_minutes": 5}]}`
const band = `{"vendor": "band", "events": ["dance"], "base_price": 900.50, "included_minutes": 60, "overtime": {"block_minutes": 30, "block_price": 100}}`

fn load(events: [Str], contracts: [Str]) -> Plan {
  Plan.from_json(
    `{"events": [` + events.join(",") + `], "contracts": [` + contracts.join(",") + "]}"
  )
}

// Returns the message with which a plan is refused.
fn refusal(events: [Str], contracts: [Str]) -> Text {
  _ = load(events, contracts) catch e { return "{e}" }
  "accepted"
}

test "an event may be listed before the one that it follows" {
  plan = load([dance, dinner], [band])
  expect plan.events.map(event => "{event.name} {event.earliest}")
    == ["dinner 18:00", "dance 19:35"]
  expect plan.find_event("dance") == 1 and plan.find_event("cake") is none
  expect plan.bookings[0].events == [1] and plan.bookings[0].contract.base_price == 900.50
}

test "a linked event's delay is counted from its planned start" {
  times = schedule(load([dinner, dance], []).events, [Delay { event: 1, minutes: 10 }])
  expect "{times[1]}" == "19:45 to 20:45"
}

test "names have to be distinct, and known" {
  expect refusal([dinner, dinner], []) == `two events are named "dinner"`
  expect refusal([dinner, dance], [band, band]) == `two contracts are with "band"`
  expect refusal([dance], []) == `"dance" refers to "dinner", which isn't an event`
  expect refusal([dinner], [band]) == `"band" refers to "dance", which isn't an event`
  expect refusal([dinner], [band.replace(`"dance"`, "")])
    == `the contract with "band" names no events`
}

test "every event needs a start that can be worked out" {
  expect load([`{"name": "cake", "minutes": 5}`], []) fails Problem.no_start("cake")
  expect refusal([dance, `{"name": "dinner", "minutes": 5, "after": [{"event": "dance"}]}`], [])
    == "these events wait for each other: dance, dinner"
  expect refusal([dance.replace("dinner", "dance")], [])
    == "these events wait for each other: dance"
}

test "an event's shortest length may be anything up to its own" {
  for shortest in [0, 90] {
    plan = load([dinner.replace("90", "90, \"shortest_minutes\": {shortest}"), dance], [])
    expect plan.events[0].shortest_minutes == shortest and plan.events[1].shortest_minutes is none
  }

  expect refusal([dinner.replace("90", `90, "shortest_minutes": 91`)], [])
    == "\"dinner\" has a `shortest_minutes` above its `minutes`"
  expect load([dinner.replace("90", `90, "shortest_minutes": -1`)], []) fails json.Error { .. }
}

test "a plan that's too large to price is refused" {
  expect load([dinner.replace("90", "10000")], []) fails Problem.too_late("dinner")
  expect load([dinner, dance], List.filled(1001, band)) fails Problem.too_many_contracts
}

test "an event that a link pushes past the week is named" {
  expect load([dinner.replace("18:00", "22:00+6"), dance], []) fails Problem.too_late("dance")
}

test "a bad term is refused" {
  late = `100, "late_night": [{"from": "23:00", "block_price": `
  (good, bad) = each(
    ("30", "0"),
    ("900.50", "-1"),
    ("900.50", "900.505"),
    ("60", `60, "set_up_minutes": 30`),
    ("100", late + "99}]"),
    ("100", late + `150}, {"from": "23:00", "block_price": 200}]`),
  )

  expect load([dinner, dance], [band.replace("100", late + "150}]")]).bookings.size == 1
  expect load([dinner, dance], [band.replace(good, bad)]) fails json.Error { .. }
}

test "a plan may be as large as its limits" {
  last_hour = dinner.replace("18:00", "23:00+6")
  expect refusal([last_hour.replace("90", "60")], []) == "accepted"
  expect refusal([last_hour.replace("90", "61")], [])
    == `"dinner" ends more than a week after the wedding day begins`

  bands = List.filled_by(1000, number => band.replace("band", "band {number}"))
  expect refusal([dinner, dance], [bands.join(",")]) == "accepted"
}

// Whether some of the events can never start, since each waits for another of them.
fn is_stuck(events: [DraftEvent]) -> Bool {
  var started = Set<Text>()
  for _ in events {
    for event in events {
      if event.after.all(link => started.has(link.event)) { started.add(event.name) }
    }
  }

  started.size < events.size
}

// Whether each named event waits for the next, and the last for the first.
fn is_cycle(names: [Text], events: [DraftEvent]) -> Bool {
  names.size > 0 and every at, name in names {
    next = names[(at + 1) % names.size]
    events.any(event => event.name == name and event.after.any(link => link.event == next))
  }
}

test "of all the ways to link four events, just those with a cycle are refused" {
  for links in 0..1 << 16 {
    events = List.filled_by(4, id => DraftEvent {
      name: "e{id}",
      minutes: 10,
      at: Time { minute: 600 },
      after: [0, 1, 2, 3]
        .filter(other => ((links >> (4 * id + other)) & 1) == 1)
        .map(other => DraftLink { event: "e{other}" }),
    })

    if is_stuck(events) {
      expect Plan.of(Draft { events }) fails Problem.cycle(names) and is_cycle(names, events)
    } else {
      expect Plan.of(Draft { events }).events.size == 4
    }
  }
}

test "a curfew or a link can't be lost to a misspelled or repeated field" {
  valid = `{"hard_curfew": "23:00", "events": [` + dinner + "," + dance + "]}"
  (good, bad) = each(
    ("hard_curfew", "hardCurfew"),
    (`"23:00"`, `"23:00", "hard_curfew": null`),
    ("after", "follows"),
    ("gap_minutes", "gap"),
  )

  expect Plan.from_json(valid).hard_curfew == Time { minute: 1380 }
  expect Plan.from_json(valid.replace(good, bad)) fails json.Error { .. }
}

// Each place where a plan has a time.
type Field = event | days_curfew | vendors_curfew | fee | rate

const plan_with_each_field = `{"hard_curfew": "<days_curfew>",`
  + `"events": [{"name": "dance", "minutes": 0, "at": "<event>"}],`
  + `"contracts": [{"vendor": "band", "events": ["dance"], "base_price": 0, "included_minutes": 0,`
  + `"hard_curfew": "<vendors_curfew>", "curfew_fees": [{"after": "<fee>", "price": 0}],`
  + `"overtime": {"block_minutes": 1, "block_price": 0,`
  + `"late_night": [{"from": "<rate>", "block_price": 0}]}}]}`

// Reads a plan that has this text in one field, and returns the minute that it was taken for.
fn minute_read(field: Field, text: Str) -> Int? {
  var source = plan_with_each_field.replace("<{field}>", text)
  for other in Field.all { source = source.replace("<{other}>", "23:00") }
  plan = Plan.from_json(source) catch _ { return none }
  contract = plan.bookings[0].contract
  match field {
    :event => plan.events[0].earliest.minute
    :days_curfew => plan.hard_curfew?.minute
    :vendors_curfew => contract.hard_curfew?.minute
    :fee => contract.curfew_fees[0].after.minute
    :rate => contract.overtime.late_night[0].from.minute
  }
}

test "in every field, a time is read on the 24-hour clock, or refused if it has to name its day" {
  field = each(Field.all)
  first_bare_hour = if field == :event { 6 } else { 13 }
  for minute in 0..24 * 60 {
    hour = minute / 60
    for hour_text in ["{hour}", hour.zero_pad(2)] {
      clock = "{hour_text}:{(minute % 60).zero_pad(2)}"
      is_clear = hour_text.size == 2 and hour >= first_bare_hour
      expect minute_read(field, clock) == if is_clear { some(minute) } else { none }
      expect minute_read(field, clock + "+0") == minute
      expect minute_read(field, clock + "+1") == minute + 24 * 60
    }
  }
}

// Every text of this size that's made of the characters in a day or a time zone.
fn suffixes(size: Int) -> List<Text> {
  if size == 0 { return [""] }
  suffixes(size - 1).flat_map(start => "0123456789+-:Z".char_list().map(last => "{start}{last}"))
}

test "in every field, nothing may follow a time but one of the week's seven days" {
  field = each(Field.all)
  days: List<Text> = ["+0", "+1", "+2", "+3", "+4", "+5", "+6"]
  var tried = suffixes(1) + suffixes(2) + suffixes(3)
  for rest in suffixes(2) {
    tried += ["+0{rest}", "+00{rest}", "+{rest}00", "+{rest}:00"]
  }

  for suffix in tried {
    expect minute_read(field, "23:30{suffix}") == days.find(suffix).map(day => 1410 + day * 24 * 60)
  }
}

test "a program may put any time of the week in any field, and its JSON reads back" {
  var draft = evening()
  draft.events.push(DraftEvent { name: "photo", minutes: 0 })
  for minute in 0..minutes_per_week {
    time = Time { minute }
    draft.hard_curfew = time
    draft.events[3].at = time
    draft.contracts[2].hard_curfew = time
    draft.contracts[2].curfew_fees[0].after = time
    draft.contracts[2].overtime.late_night = [LateRate { from: time, block_price: 600 }]
    expect Plan.of(draft).hard_curfew == time
    expect json.decode_strict<Draft>(json.encode(draft)) == draft
  }
}
