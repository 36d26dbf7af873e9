// Draws random weddings and delays, for the tests against the slow model.

import random
import ./contract { Contract, CurfewFee, LateRate, MealBreak, Overtime }
import ./model { NamedDelay }
import ./plan { Draft, DraftEvent, DraftLink }
import ./units { Money, Time }

// Lengths are multiples of 5, so that ties are common.
pub fn length(edit rng: random.Rng, longest: Int) -> Int { 5 * rng.below(longest / 5 + 1) }
fn price(edit rng: random.Rng) -> Money { Money.units(2500 * rng.below(5)) }

pub fn time(edit rng: random.Rng, first: Int) -> Time {
  Time { minute: first + length(edit rng, 200) }
}

fn coin(edit rng: random.Rng) -> Bool { rng.below(2) == 0 }

fn random_event(edit rng: random.Rng, number: Int) -> DraftEvent {
  after = List.filled_by(min(number, rng.below(3)), _ => DraftLink {
    event: "e{rng.below(number)}",
    gap_minutes: length(edit rng, 20),
  })

  at = if after.is_empty() or coin(edit rng) { some(time(edit rng, 1200)) } else { none }
  DraftEvent { name: "e{number}", minutes: length(edit rng, 50), at, after }
}

fn random_contract(edit rng: random.Rng, number: Int, event_count: Int) -> Contract {
  usual = price(edit rng)
  Contract {
    vendor: "v{number}",
    events: List.filled_by(1 + rng.below(4), _ => "e{rng.below(event_count)}"),
    base_price: price(edit rng),
    included_minutes: length(edit rng, 150),
    setup_minutes: length(edit rng, 15),
    teardown_minutes: length(edit rng, 15),
    release_gap_minutes: if coin(edit rng) { 1 + rng.below(40) } else { none },
    overtime: Overtime {
      block_minutes: max(1, length(edit rng, 70)),
      block_price: usual,
      late_night: List.filled_by(rng.below(3), at => LateRate {
        from: time(edit rng, 1300 + at),
        block_price: usual + price(edit rng),
      }),
    },
    prebook_hour_price: if coin(edit rng) { price(edit rng) } else { none },
    meal_break: if coin(edit rng) {
      MealBreak { every_minutes: 30 + length(edit rng, 90), price: price(edit rng) }
    } else {
      none
    },
    curfew_fees: List.filled_by(rng.below(3), _ => CurfewFee {
      after: time(edit rng, 1300),
      price: price(edit rng),
    }),
    hard_curfew: if coin(edit rng) { time(edit rng, 1420) } else { none },
  }
}

fn random_evening(edit rng: random.Rng) -> Draft {
  var events = List.filled_by(1 + rng.below(6), number => random_event(edit rng, number))
  rng.shuffle(edit events)
  Draft {
    events,
    contracts: List.filled_by(
      1 + rng.below(3),
      number => random_contract(edit rng, number, events.size),
    ),
    hard_curfew: if coin(edit rng) { time(edit rng, 1400) } else { none },
    budget: if coin(edit rng) { price(edit rng) * 1000 } else { none },
  }
}

// Leaves a time in the evening, or moves it to around the next 06:00 or to the second evening.
pub fn postponed(edit rng: random.Rng, evening: Time) -> Time {
  Time { minute: evening.minute + 60 * [0, 7, 8, 24][rng.below(4)] }
}

pub fn random_weekend(edit rng: random.Rng) -> Draft {
  var draft = random_evening(edit rng)
  if edit draft.hard_curfew is some(curfew) { curfew.minute += 24 * 60 }
  for edit event in draft.events {
    if event.at is some(at) { event.at = postponed(edit rng, at) }
  }

  for edit contract in draft.contracts {
    for edit rate in contract.overtime.late_night { rate.from = postponed(edit rng, rate.from) }
    for edit fee in contract.curfew_fees { fee.after = postponed(edit rng, fee.after) }
    if edit contract.hard_curfew is some(curfew) { curfew.minute += 24 * 60 }
  }

  draft
}

pub fn random_draft(seed: u64) -> Draft {
  var rng = random.new(seed)
  if coin(edit rng) { random_evening(edit rng) } else { random_weekend(edit rng) }
}

// An event may be delayed twice, and one delay in ten may be as long as a week.
pub fn random_delays(seed: u64, draft: Draft) -> List<NamedDelay> {
  var rng = random.new(~seed)
  List.filled_by(rng.below(5), _ => {
    longest = if rng.below(10) == 0 { 7 * 24 * 60 } else { 120 }
    event = draft.events[rng.below(draft.events.size)].name
    NamedDelay { event, minutes: rng.below(longest + 1) }
  })
}
