// Compares quotes and outlooks with the slow model in model.tests, on random weddings.

import random
import ./billing { Invoice, invoice }
import ./contract { Contract }
import ./model { Day, NamedDelay, causes, is_in_night, model_day, prebooked, settle }
import ./outlook { Jump, bill_after, outlook }
import ./plan { Draft, DraftEvent, Plan }
import ./quote { Breach, Quote, quote }
import ./random_weddings { length, postponed, random_delays, random_draft, random_weekend, time }
import ./timeline { Delay }
import ./units { Minutes, Money, Span, Time }

// The library doesn't keep events in the draft's order.
pub fn by_name(breaches: [Breach]) -> List<Breach> { breaches.sorted_by(breach => "{breach.by}") }

pub fn id_of(plan: Plan, name: Str) -> Size {
  plan.find_event(name) else panic("a plan has all of its draft's events")
}

pub fn delays_by_id(plan: Plan, delays: [NamedDelay]) -> List<Delay> {
  delays.map(delay => Delay { event: id_of(plan, delay.event), minutes: delay.minutes })
}

fn expect_models_quote(draft: Draft, delays: [NamedDelay]) {
  plan = Plan.of(draft)
  found = quote(plan, delays_by_id(plan, delays))
  expect_same_day(plan, found, model_day(draft, delays))
}

pub fn expect_same_day(plan: Plan, found: Quote, expected: Day) {
  expect found.times.size == expected.times.size
  for name, period in expected.times {
    expect found.times[id_of(plan, name)] == Span { start: period.start, end: period.end }
  }

  match found.outcome {
    :possible(bill) => {
      expect expected.total() == bill.total
      expect expected.invoices == bill.invoices.map(billed => Invoice {
        ..billed,
        shifts: billed.shifts.filter(shift => shift.span.start < shift.span.end),
      })
    }
    :impossible(breaches) => {
      expect expected.total() is none
      expect by_name(breaches) == by_name(expected.breaches)
    }
  }
}

test "several delays give the model's times, and its invoices or its breaches" (seed: u64) {
  draft = random_draft(seed)
  expect_models_quote(draft, random_delays(seed, draft))
}

test "any terms that a contract can hold are priced as in the model" (seed: u64, terms: Contract) {
  var draft = random_draft(seed)
  draft.contracts = [Contract { ..terms, events: draft.contracts[0].events }]
  expect_models_quote(draft, random_delays(seed, draft))
}

test "any length, start and gap is priced as in the model, unless it ends after the week" (
  seed: u64,
  drawn: DraftEvent,
  gap_minutes: Minutes,
  hard_curfew: Time?,
) {
  var draft = Draft { ..random_draft(seed), hard_curfew }
  edit event = draft.events[0]
  event.minutes = drawn.minutes
  event.at = drawn.at else event.at
  for edit link in event.after { link.gap_minutes = gap_minutes }

  week = 7 * 24 * 60
  planned = settle(draft, [])
  if planned.any((_, period) => period.end > week) {
    expect Plan.of(draft) fails :too_late(name) and planned[name].end > week
  } else {
    expect_models_quote(draft, random_delays(seed, draft))
  }
}

test "the terms for a night that a vendor doesn't work make no difference to their bill" (
  seed: u64,
) {
  var rng = random.new(seed)
  contract = random_weekend(edit rng).contracts[0]
  times = List.filled_by(1 + rng.below(3), _ => {
    start = postponed(edit rng, time(edit rng, 1200)).minute
    Span { start, end: start + length(edit rng, 120) }
  })

  billed = invoice(contract, times)
  var trimmed = copy contract
  trimmed.curfew_fees.retain(fee => works_night(billed, fee.after))
  trimmed.overtime.late_night.retain(rate => works_night(billed, rate.from))
  expect invoice(trimmed, times) == billed
}

fn works_night(billed: Invoice, from: Time) -> Bool {
  any shift in billed.shifts {
    any minute in shift.span.start..=shift.span.end { is_in_night(from, minute) }
  }
}

// The library's plan of a random wedding, and the model's day for each delay to one event.
data Case { draft: Draft, plan: Plan, name: Text, event: Size, days: List<Day> }

fn random_case(seed: u64, up_to: Int) -> Case {
  draft = random_draft(seed)
  plan = Plan.of(draft)
  name = draft.events[0].name
  Case {
    draft,
    plan,
    name,
    event: id_of(plan, name),
    days: List.filled_by(up_to + 1, minutes => model_day(draft, [
      NamedDelay { event: name, minutes },
    ])),
  }
}

test "every delay has the model's total, or is impossible in both" (seed: u64) {
  up_to = each(40, 240)
  case = random_case(seed, up_to)
  for delay, expected in case.days {
    expect bill_after(case.plan, case.event, delay)?.total == expected.total()
  }
}

test "free slack, jumps and the cutoff match the model" (seed: u64) {
  up_to = each(40, 240)
  case = random_case(seed, up_to)
  found = outlook(case.plan, case.event, up_to) catch impossible {
    expect case.days[0].total() is none
    expect by_name(impossible.breaches) == by_name(case.days[0].breaches)
    return
  }

  planned = case.days[0].total() else panic("only a possible day has an outlook")
  var free_slack = 0, jumps = List<Jump>()
  for delay in 1..=up_to {
    (before, day) = (case.days[delay - 1], case.days[delay])
    expect (day.total() is none) == (found.cutoff is some(cutoff) and delay >= cutoff.delay)
    total = day.total() else continue
    if free_slack == delay - 1 and total <= planned { free_slack = delay }
    if before.total() != total {
      jumps.push(Jump { delay, total, changes: causes(case.draft, before, day) })
    }
  }

  expect found.free_slack == free_slack
  expect found.jumps == jumps
  if found.cutoff is some(cutoff) {
    expect by_name(cutoff.breaches) == by_name(case.days[cutoff.delay].breaches)
  }
}

test "prebooking is advised just where a rewritten contract would cost less" (seed: u64) {
  up_to = each(40, 240)
  case = random_case(seed, up_to)
  if case.days[0].total() is none { return }
  advice = outlook(case.plan, case.event, up_to).prebooking
  expect advice.size == case.draft.contracts.size
  for at, windows in advice {
    rewritten = prebooked(case.draft, at)
    for delay, as_booked in case.days {
      delayed = NamedDelay { event: case.name, minutes: delay }
      var expected = List<Money>()
      if as_booked.total() is some(usual)
          and model_day(rewritten, [delayed]).total() is some(other)
          and other < usual {
        expected.push(usual - other)
      }

      advised = windows.filter(window => window.first_delay <= delay <= window.last_delay)
      expect advised.map(window => window.saving) == expected
    }
  }
}
