// Compares the library with a slow model, on random weddings. The model walks through the day a
// minute at a time, and shares only the input's types with the library.

import random
import ./contract { Contract, CurfewFee, LateRate, MealBreak, Overtime }
import ./outlook { Impossible, bill_after, outlook }
import ./plan { Draft, DraftEvent, DraftLink, Plan }
import ./units { Money, Time }

const up_to = 40

// Pushes events later until nothing moves, and returns each one's start and end.
fn settle(draft: Draft, held: Str, until: Int) -> Map<Text, (Int, Int)> {
  var times = Map.of(draft.events, event => (event.name, (0, 0)))
  for _ in draft.events {
    for event in draft.events {
      var start = event.at?.minute else 0
      if event.name == held { start = max(start, until) }
      for link in event.after { start = max(start, times[link.event].1 + link.gap_minutes) }
      times[event.name] = (start, start + event.minutes)
    }
  }

  times
}

fn is_on_clock(contract: Contract, duties: [(Int, Int)], minute: Int) -> Bool {
  if duties.any(((start, end)) => start <= minute < end) { return true }
  idle_from = duties.map(duty => duty.1).filter(end => end <= minute).max() else return false
  idle_until = duties.map(duty => duty.0).filter(start => start > minute).min() else return false
  not (contract.release_gap_minutes is some(gap) and idle_until - idle_from >= gap)
}

// Returns none if the vendor passes their hard curfew.
fn cost(contract: Contract, times: Map<Text, (Int, Int)>) -> Money? {
  duties = contract.events.map(
    name => (times[name].0 - contract.setup_minutes, times[name].1 + contract.teardown_minutes)
  )
  arrives = duties.map(duty => duty.0).min() else panic("a contract has an event")
  leaves = duties.map(duty => duty.1).max() else panic("a contract has an event")
  if contract.hard_curfew is some(curfew) and leaves > curfew.minute { return none }

  var owed: Money = contract.base_price, worked = 0, unbroken = 0, paid_ahead = 0
  for minute in arrives..leaves {
    if not is_on_clock(contract, duties, minute) {
      (unbroken, paid_ahead) = (0, 0)
      continue
    }

    if contract.meal_break is some(meal) and unbroken > 0 and unbroken % meal.every_minutes == 0 {
      owed += meal.price
    }

    unbroken += 1
    worked += 1
    if worked <= contract.included_minutes { continue }
    if paid_ahead == 0 {
      owed += block_price(contract.overtime, minute)
      paid_ahead = contract.overtime.block_minutes
    }

    paid_ahead -= 1
  }

  for fee in contract.curfew_fees {
    if leaves > fee.after.minute { owed += fee.price }
  }

  owed
}

fn block_price(overtime: Overtime, minute: Int) -> Money {
  var price: Money = overtime.block_price
  for rate in overtime.late_night.sorted_by(each => each.from.minute) {
    if minute >= rate.from.minute { price = rate.block_price }
  }

  price
}

// Returns none if the day is impossible.
fn total(draft: Draft, event: Str, delay: Int) -> Money? {
  times = settle(draft, event, settle(draft, event, 0)[event].0 + delay)
  if draft.hard_curfew is some(curfew) and times.values().any(time => time.1 > curfew.minute) {
    return none
  }

  var sum: Money = 0
  for contract in draft.contracts { sum += try cost(contract, times) }
  sum
}

// Returns the draft with one contract rewritten to include another hour, if that's on offer.
fn prebooked(take draft: Draft, at: Int) -> Draft {
  edit contract = draft.contracts[at]
  if contract.prebook_hour_price is some(price) {
    contract.base_price += price
    contract.included_minutes += 60
  }

  draft
}

// Lengths are multiples of 5, so that ties are common.
fn length(edit rng: random.Rng, longest: Int) -> Int { 5 * rng.below(longest / 5 + 1) }
fn price(edit rng: random.Rng) -> Money { Money.units(2500 * rng.below(5)) }
fn time(edit rng: random.Rng, first: Int) -> Time { Time { minute: first + length(edit rng, 200) } }
fn coin(edit rng: random.Rng) -> Bool { rng.below(2) == 0 }

fn random_event(edit rng: random.Rng, number: Int) -> DraftEvent {
  after = List.filled_by(min(number, rng.below(3)), _ => DraftLink {
    event: "e{rng.below(number)}",
    gap_minutes: length(edit rng, 20),
  })

  at = if after.is_empty() or coin(edit rng) { some(time(edit rng, 1200)) } else { none }
  DraftEvent { name: "e{number}", minutes: length(edit rng, 50), at, after }
}

fn random_contract(edit rng: random.Rng, number: Int, event_count: Int) -> Contract {
  usual = price(edit rng)
  Contract {
    vendor: "v{number}",
    events: List.filled_by(1 + rng.below(4), _ => "e{rng.below(event_count)}"),
    base_price: price(edit rng),
    included_minutes: length(edit rng, 150),
    setup_minutes: length(edit rng, 15),
    teardown_minutes: length(edit rng, 15),
    release_gap_minutes: if coin(edit rng) { 1 + rng.below(40) } else { none },
    overtime: Overtime {
      block_minutes: max(1, length(edit rng, 70)),
      block_price: usual,
      late_night: List.filled_by(rng.below(3), at => LateRate {
        from: time(edit rng, 1300 + at),
        block_price: usual + price(edit rng),
      }),
    },
    prebook_hour_price: if coin(edit rng) { price(edit rng) } else { none },
    meal_break: if coin(edit rng) {
      MealBreak { every_minutes: 30 + length(edit rng, 90), price: price(edit rng) }
    } else {
      none
    },
    curfew_fees: List.filled_by(rng.below(3), _ => CurfewFee {
      after: time(edit rng, 1300),
      price: price(edit rng),
    }),
    hard_curfew: if coin(edit rng) { time(edit rng, 1420) } else { none },
  }
}

fn random_draft(seed: u64) -> Draft {
  var rng = random.new(seed)
  var events = List.filled_by(1 + rng.below(6), number => random_event(edit rng, number))
  rng.shuffle(edit events)
  Draft {
    events,
    contracts: List.filled_by(
      1 + rng.below(3),
      number => random_contract(edit rng, number, events.size),
    ),
    hard_curfew: if coin(edit rng) { time(edit rng, 1400) } else { none },
    budget: if coin(edit rng) { price(edit rng) * 1000 } else { none },
  }
}

// The library's plan of a random wedding, and the model's total for each delay to one event.
data Case { draft: Draft, plan: Plan, name: Text, event: Size, totals: List<Money?> }

fn random_case(seed: u64) -> Case {
  draft = random_draft(seed)
  plan = Plan.of(draft)
  name = draft.events[0].name
  event = plan.find_event(name) else panic("a plan has all of its draft's events")
  Case {
    draft,
    plan,
    name,
    event,
    totals: List.filled_by(up_to + 1, delay => total(draft, name, delay)),
  }
}

test "every delay has the model's total, or is impossible in both" (seed: u64) {
  case = random_case(seed)
  for delay, expected in case.totals {
    expect bill_after(case.plan, case.event, delay)?.total == expected
  }
}

test "free slack, jumps and the cutoff match the model" (seed: u64) {
  case = random_case(seed)
  planned = case.totals[0] else {
    expect outlook(case.plan, case.event, up_to) fails Impossible { .. }
    return
  }

  found = outlook(case.plan, case.event, up_to)
  var free_slack = 0, previous = planned, jumps = List<(Int, Money, Money)>()
  for delay in 1..=up_to {
    expect (case.totals[delay] is none) == (found.cutoff is some(cutoff) and delay >= cutoff.delay)
    delayed = case.totals[delay] else continue
    if free_slack == delay - 1 and delayed <= planned { free_slack = delay }
    if delayed != previous { jumps.push((delay, delayed, delayed - previous)) }
    previous = delayed
  }

  expect found.free_slack == free_slack
  expect found.jumps.map(
    jump => (jump.delay, jump.total, jump.changes.sum(change => change.amount))
  ) == jumps
}

test "prebooking is advised just where a rewritten contract would cost less" (seed: u64) {
  case = random_case(seed)
  if case.totals[0] is none { return }
  for at, windows in outlook(case.plan, case.event, up_to).prebooking {
    rewritten = prebooked(case.draft, at)
    for delay, as_booked in case.totals {
      var expected = List<Money>()
      if as_booked is some(usual)
          and total(rewritten, case.name, delay) is some(other)
          and other < usual {
        expected.push(usual - other)
      }

      advised = windows.filter(window => window.first_delay <= delay <= window.last_delay)
      expect advised.map(window => window.saving) == expected
    }
  }
}
