// Compares the library with a slow model, on random weddings. The model walks through the day a
// minute at a time, and shares only types with the library.

import random
import ./billing { Charge, Invoice, Shift, invoice }
import ./contract { Contract, CurfewFee, LateRate, MealBreak, Overtime }
import ./outlook { Change, Cutoff, Impossible, Jump, bill_after, outlook }
import ./plan { Draft, DraftEvent, DraftLink, Plan }
import ./quote { Breach, Quote, quote }
import ./timeline { Delay }
import ./units { Minutes, Money, Span, Time }

// Pushes events later until nothing moves, and returns each one's start and end. `held` has names,
// each with a time before which that event can't start. `lengths` replace the draft's.
pub fn settle(
  draft: Draft,
  held: [(Text, Int)],
  lengths: [(Text, Int)] = [],
) -> Map<Text, (Int, Int)> {
  var times = Map.of(draft.events, event => (event.name, (0, 0)))
  for _ in draft.events {
    for event in draft.events {
      var start = event.at?.minute else 0
      for (name, until) in held {
        if event.name == name { start = max(start, until) }
      }

      for link in event.after { start = max(start, times[link.event].1 + link.gap_minutes) }
      given = lengths.last_where(((name, _)) => name == event.name)
      times[event.name] = (start, start + (given.map(pair => pair.1) else event.minutes))
    }
  }

  times
}

pub fn is_on_clock(contract: Contract, duties: [(Int, Int)], minute: Int) -> Bool {
  if duties.any(((start, end)) => start <= minute < end) { return true }
  idle_from = duties.map(duty => duty.1).filter(end => end <= minute).max() else return false
  idle_until = duties.map(duty => duty.0).filter(start => start > minute).min() else return false
  not (contract.release_gap_minutes is some(gap) and idle_until - idle_from >= gap)
}

pub fn duties_of(contract: Contract, times: Map<Text, (Int, Int)>) -> List<(Int, Int)> {
  contract.events.map(
    name => (times[name].0 - contract.setup_minutes, times[name].1 + contract.teardown_minutes)
  )
}

fn leaves_at(duties: [(Int, Int)]) -> Int {
  duties.map(duty => duty.1).max() else panic("a contract has an event")
}

// Whether `time` has come by this minute, and there's been no 06:00 since.
fn is_in_night(time: Time, minute: Int) -> Bool {
  latest_dawn = minute - (minute - 6 * 60).floor_mod(24 * 60)
  latest_dawn <= time.minute <= minute
}

fn owes(fee: CurfewFee, shifts: [Shift], duties: [(Int, Int)]) -> Bool {
  for shift in shifts {
    for minute in shift.span.start..shift.span.end {
      if is_in_night(fee.after, minute) { return true }
    }
  }

  // A duty of no minutes counts too.
  duties.any(((start, _)) => start > fee.after.minute and is_in_night(fee.after, start))
}

// A span of no minutes has no shift here.
fn cost(contract: Contract, duties: [(Int, Int)]) -> Invoice {
  arrives = duties.map(duty => duty.0).min() else panic("a contract has an event")
  leaves = leaves_at(duties)
  var owed = Invoice {
    shifts: [],
    base: contract.base_price,
    overtime: 0,
    late_night: 0,
    meal_breaks: 0,
    curfew_fees: 0,
  }

  var worked = 0, unbroken = 0, paid_ahead = 0
  for minute in arrives..leaves {
    if not is_on_clock(contract, duties, minute) {
      (unbroken, paid_ahead) = (0, 0)
      continue
    }

    span = Span { start: minute - unbroken, end: minute + 1 }
    if unbroken == 0 {
      owed.shifts.push(Shift { span, overtime_minutes: 0, overtime_blocks: 0 })
    }

    edit shift = owed.shifts[owed.shifts.size - 1]
    shift.span = span
    if contract.meal_break is some(meal) and unbroken > 0 and unbroken % meal.every_minutes == 0 {
      owed.meal_breaks += meal.price
    }

    unbroken += 1
    worked += 1
    if worked <= contract.included_minutes { continue }
    if paid_ahead == 0 {
      shift.overtime_blocks += 1
      owed.overtime += contract.overtime.block_price
      owed.late_night += block_price(contract.overtime, minute) - contract.overtime.block_price
      paid_ahead = contract.overtime.block_minutes
    }

    shift.overtime_minutes += 1
    paid_ahead -= 1
  }

  for fee in contract.curfew_fees {
    if owes(fee, owed.shifts, duties) { owed.curfew_fees += fee.price }
  }

  owed
}

fn block_price(overtime: Overtime, minute: Int) -> Money {
  var price: Money = overtime.block_price
  for rate in overtime.late_night.sorted_by(each => each.from.minute) {
    if is_in_night(rate.from, minute) { price = rate.block_price }
  }

  price
}

// The invoices are worked out even if the day is impossible.
pub data Day { times: Map<Text, (Int, Int)>, invoices: List<Invoice>, breaches: List<Breach> }

// Each delay is an event's name and some minutes.
pub fn model_day(draft: Draft, delays: [(Text, Int)]) -> Day {
  planned = settle(draft, [])
  times = settle(draft, delays.map(((name, minutes)) => (name, planned[name].0 + minutes)))
  day_of(draft, times, contract => duties_of(contract, times))
}

pub fn day_of(
  draft: Draft,
  times: Map<Text, (Int, Int)>,
  duties_for: fn(Contract) -> List<(Int, Int)>,
) -> Day {
  var invoices = List<Invoice>(), breaches = List<Breach>()
  for name, (_, end) in times {
    if draft.hard_curfew is some(curfew) and end > curfew.minute {
      breaches.push(Breach { by: :event(name), end: Time { minute: end }, curfew })
    }
  }

  for contract in draft.contracts {
    duties = duties_for(contract)
    invoices.push(cost(contract, duties))
    end = Time { minute: leaves_at(duties) }
    if contract.hard_curfew is some(curfew) and end.minute > curfew.minute {
      breaches.push(Breach { by: :vendor(contract.vendor), end, curfew })
    }
  }

  Day { times, invoices, breaches }
}

fn items(owed: Invoice) -> List<(Charge, Money)> {
  [
    (:base, owed.base),
    (:overtime, owed.overtime),
    (:late_night, owed.late_night),
    (:meal_breaks, owed.meal_breaks),
    (:curfew_fees, owed.curfew_fees),
  ]
}

// Returns none if the day is impossible.
pub fn Day.total(self) -> Money? {
  if not @breaches.is_empty() { return none }
  @invoices.sum(owed => items(owed).sum(item => item.1))
}

fn causes(draft: Draft, before: Day, after: Day) -> List<Change> {
  var found = List<Change>()
  for at, contract in draft.contracts {
    for row, (charge, now) in items(after.invoices[at]) {
      was = items(before.invoices[at])[row].1
      if now != was {
        found.push(Change { vendor: contract.vendor, charge, amount: now - was })
      }
    }
  }

  found
}

// The library doesn't keep events in the draft's order.
pub fn by_name(breaches: [Breach]) -> List<Breach> { breaches.sorted_by(breach => "{breach.by}") }

// Returns the draft with one contract rewritten to include another hour, if that's on offer.
fn prebooked(take draft: Draft, at: Int) -> Draft {
  edit contract = draft.contracts[at]
  if contract.prebook_hour_price is some(price) {
    contract.base_price += price
    contract.included_minutes += 60
  }

  draft
}

// Lengths are multiples of 5, so that ties are common.
fn length(edit rng: random.Rng, longest: Int) -> Int { 5 * rng.below(longest / 5 + 1) }
fn price(edit rng: random.Rng) -> Money { Money.units(2500 * rng.below(5)) }
fn time(edit rng: random.Rng, first: Int) -> Time { Time { minute: first + length(edit rng, 200) } }
fn coin(edit rng: random.Rng) -> Bool { rng.below(2) == 0 }

fn random_event(edit rng: random.Rng, number: Int) -> DraftEvent {
  after = List.filled_by(min(number, rng.below(3)), _ => DraftLink {
    event: "e{rng.below(number)}",
    gap_minutes: length(edit rng, 20),
  })

  at = if after.is_empty() or coin(edit rng) { some(time(edit rng, 1200)) } else { none }
  DraftEvent { name: "e{number}", minutes: length(edit rng, 50), at, after }
}

fn random_contract(edit rng: random.Rng, number: Int, event_count: Int) -> Contract {
  usual = price(edit rng)
  Contract {
    vendor: "v{number}",
    events: List.filled_by(1 + rng.below(4), _ => "e{rng.below(event_count)}"),
    base_price: price(edit rng),
    included_minutes: length(edit rng, 150),
    setup_minutes: length(edit rng, 15),
    teardown_minutes: length(edit rng, 15),
    release_gap_minutes: if coin(edit rng) { 1 + rng.below(40) } else { none },
    overtime: Overtime {
      block_minutes: max(1, length(edit rng, 70)),
      block_price: usual,
      late_night: List.filled_by(rng.below(3), at => LateRate {
        from: time(edit rng, 1300 + at),
        block_price: usual + price(edit rng),
      }),
    },
    prebook_hour_price: if coin(edit rng) { price(edit rng) } else { none },
    meal_break: if coin(edit rng) {
      MealBreak { every_minutes: 30 + length(edit rng, 90), price: price(edit rng) }
    } else {
      none
    },
    curfew_fees: List.filled_by(rng.below(3), _ => CurfewFee {
      after: time(edit rng, 1300),
      price: price(edit rng),
    }),
    hard_curfew: if coin(edit rng) { time(edit rng, 1420) } else { none },
  }
}

fn random_evening(edit rng: random.Rng) -> Draft {
  var events = List.filled_by(1 + rng.below(6), number => random_event(edit rng, number))
  rng.shuffle(edit events)
  Draft {
    events,
    contracts: List.filled_by(
      1 + rng.below(3),
      number => random_contract(edit rng, number, events.size),
    ),
    hard_curfew: if coin(edit rng) { time(edit rng, 1400) } else { none },
    budget: if coin(edit rng) { price(edit rng) * 1000 } else { none },
  }
}

// Leaves a time in the evening, or moves it to around the next 06:00 or to the second evening.
fn postponed(edit rng: random.Rng, evening: Time) -> Time {
  Time { minute: evening.minute + 60 * [0, 7, 8, 24][rng.below(4)] }
}

fn random_weekend(edit rng: random.Rng) -> Draft {
  var draft = random_evening(edit rng)
  if edit draft.hard_curfew is some(curfew) { curfew.minute += 24 * 60 }
  for edit event in draft.events {
    if event.at is some(at) { event.at = postponed(edit rng, at) }
  }

  for edit contract in draft.contracts {
    for edit rate in contract.overtime.late_night { rate.from = postponed(edit rng, rate.from) }
    for edit fee in contract.curfew_fees { fee.after = postponed(edit rng, fee.after) }
    if edit contract.hard_curfew is some(curfew) { curfew.minute += 24 * 60 }
  }

  draft
}

pub fn random_draft(seed: u64) -> Draft {
  var rng = random.new(seed)
  if coin(edit rng) { random_evening(edit rng) } else { random_weekend(edit rng) }
}

// An event may be delayed twice, and one delay in ten may be as long as a week.
pub fn random_delays(seed: u64, draft: Draft) -> List<(Text, Int)> {
  var rng = random.new(~seed)
  List.filled_by(rng.below(5), _ => {
    longest = if rng.below(10) == 0 { 7 * 24 * 60 } else { 120 }
    (draft.events[rng.below(draft.events.size)].name, rng.below(longest + 1))
  })
}

pub fn id_of(plan: Plan, name: Str) -> Size {
  plan.find_event(name) else panic("a plan has all of its draft's events")
}

fn expect_models_quote(draft: Draft, delays: [(Text, Int)]) {
  plan = Plan.of(draft)
  found = quote(plan, delays.map(((name, minutes)) => Delay { event: id_of(plan, name), minutes }))
  expect_same_day(plan, found, model_day(draft, delays))
}

pub fn expect_same_day(plan: Plan, found: Quote, expected: Day) {
  expect found.times.size == expected.times.size
  for name, (start, end) in expected.times {
    expect found.times[id_of(plan, name)] == Span { start, end }
  }

  match found.outcome {
    :possible(bill) => {
      expect expected.total() == bill.total
      expect expected.invoices == bill.invoices.map(billed => Invoice {
        ..billed,
        shifts: billed.shifts.filter(shift => shift.span.start < shift.span.end),
      })
    }
    :impossible(breaches) => {
      expect expected.total() is none
      expect by_name(breaches) == by_name(expected.breaches)
    }
  }
}

test "several delays give the model's times, and its invoices or its breaches" (seed: u64) {
  draft = random_draft(seed)
  expect_models_quote(draft, random_delays(seed, draft))
}

test "any terms that a contract can hold are priced as in the model" (seed: u64, terms: Contract) {
  var draft = random_draft(seed)
  draft.contracts = [Contract { ..terms, events: draft.contracts[0].events }]
  expect_models_quote(draft, random_delays(seed, draft))
}

test "any length, start and gap is priced as in the model, unless it ends after the week" (
  seed: u64,
  drawn: DraftEvent,
  gap_minutes: Minutes,
  hard_curfew: Time?,
) {
  var draft = Draft { ..random_draft(seed), hard_curfew }
  edit event = draft.events[0]
  event.minutes = drawn.minutes
  event.at = drawn.at else event.at
  for edit link in event.after { link.gap_minutes = gap_minutes }

  week = 7 * 24 * 60
  planned = settle(draft, [])
  if planned.any((_, time) => time.1 > week) {
    expect Plan.of(draft) fails :too_late(name) and planned[name].1 > week
  } else {
    expect_models_quote(draft, random_delays(seed, draft))
  }
}

test "the terms for a night that a vendor doesn't work make no difference to their bill" (
  seed: u64,
) {
  var rng = random.new(seed)
  contract = random_weekend(edit rng).contracts[0]
  times = List.filled_by(1 + rng.below(3), _ => {
    start = postponed(edit rng, time(edit rng, 1200)).minute
    Span { start, end: start + length(edit rng, 120) }
  })

  billed = invoice(contract, times)
  var trimmed = copy contract
  trimmed.curfew_fees.retain(fee => works_night(billed, fee.after))
  trimmed.overtime.late_night.retain(rate => works_night(billed, rate.from))
  expect invoice(trimmed, times) == billed
}

fn works_night(billed: Invoice, from: Time) -> Bool {
  any shift in billed.shifts {
    any minute in shift.span.start..=shift.span.end { is_in_night(from, minute) }
  }
}

// The library's plan of a random wedding, and the model's day for each delay to one event.
data Case { draft: Draft, plan: Plan, name: Text, event: Size, days: List<Day> }

fn random_case(seed: u64, up_to: Int) -> Case {
  draft = random_draft(seed)
  plan = Plan.of(draft)
  name = draft.events[0].name
  Case {
    draft,
    plan,
    name,
    event: id_of(plan, name),
    days: List.filled_by(up_to + 1, delay => model_day(draft, [(name, delay)])),
  }
}

test "every delay has the model's total, or is impossible in both" (seed: u64) {
  up_to = each(40, 240)
  case = random_case(seed, up_to)
  for delay, expected in case.days {
    expect bill_after(case.plan, case.event, delay)?.total == expected.total()
  }
}

test "free slack, jumps and the cutoff match the model" (seed: u64) {
  up_to = each(40, 240)
  case = random_case(seed, up_to)
  found = outlook(case.plan, case.event, up_to) catch impossible {
    expect case.days[0].total() is none
    expect by_name(impossible.breaches) == by_name(case.days[0].breaches)
    return
  }

  planned = case.days[0].total() else panic("only a possible day has an outlook")
  var free_slack = 0, jumps = List<Jump>()
  for delay in 1..=up_to {
    (before, day) = (case.days[delay - 1], case.days[delay])
    expect (day.total() is none) == (found.cutoff is some(cutoff) and delay >= cutoff.delay)
    total = day.total() else continue
    if free_slack == delay - 1 and total <= planned { free_slack = delay }
    if before.total() != total {
      jumps.push(Jump { delay, total, changes: causes(case.draft, before, day) })
    }
  }

  expect found.free_slack == free_slack
  expect found.jumps == jumps
  if found.cutoff is some(cutoff) {
    expect by_name(cutoff.breaches) == by_name(case.days[cutoff.delay].breaches)
  }
}

test "prebooking is advised just where a rewritten contract would cost less" (seed: u64) {
  up_to = each(40, 240)
  case = random_case(seed, up_to)
  if case.days[0].total() is none { return }
  advice = outlook(case.plan, case.event, up_to).prebooking
  expect advice.size == case.draft.contracts.size
  for at, windows in advice {
    rewritten = prebooked(case.draft, at)
    for delay, as_booked in case.days {
      var expected = List<Money>()
      if as_booked.total() is some(usual)
          and model_day(rewritten, [(case.name, delay)]).total() is some(other)
          and other < usual {
        expected.push(usual - other)
      }

      advised = windows.filter(window => window.first_delay <= delay <= window.last_delay)
      expect advised.map(window => window.saving) == expected
    }
  }
}
