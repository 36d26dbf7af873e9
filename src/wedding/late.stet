// Prices a day that's running late. Its vendors arrive when they were told to, and don't move with
// a delay as they do in `quote`.

pub module

import ./billing { invoice }
import ./call_times { held_times, on_time_costs_as_planned }
import ./outlook { Impossible }
import ./plan { Booking, Plan, Problem }
import ./quote { Quote, are_the_breaches, event_times, keeps_every_curfew, outcome_at, quote }
import ./timeline { Delay, EventId, is_schedule_with, none_starts_later, schedule_with }
import ./units { Minutes, Money, Span, Time, minutes_per_week }

// What has happened so far.
pub data Progress {
  delays: List<Delay> = [],
  lengths: List<Length> = [],  // For one event, the last counts.
  now: Time? = none,
}

// Replaces an event's length.
pub data Length { event: EventId, minutes: Minutes }

// The day that a plan has turned into. Its bill has no prebooking savings, as it's too late to
// book.
pub type LateDay {
  pub readonly plan: Plan,
  pub readonly progress: Progress,
  pub readonly minutes: List<Size>,  // How long each of the plan's events is now.
  pub readonly quote: Quote,
  pub readonly planned_total: Money,
}
  claim are_lengths_of(@minutes, @plan, @progress.lengths)
  claim late_quote(@plan, @progress.delays, @minutes) returns _
  claim @quote == late_quote(@plan, @progress.delays, @minutes)
  claim every time in @quote.times { time.end <= minutes_per_week }
  claim quote(@plan, []) returns _
  claim quote(@plan, []).outcome is :possible(bill) and bill.total == @planned_total

// Whether each event has the last length that it was given, or else its own.
pub spec fn are_lengths_of(minutes: [Size], plan: Plan, lengths: [Length]) -> Bool {
  minutes.size == plan.events.size and every id, event in plan.events {
    minutes[id] == (lengths.last_where(length => length.event == id)?.minutes else event.minutes)
  }
}

pub spec fn ends_after_week(plan: Plan, progress: Progress) -> Bool {
  times = schedule_with(plan.events, event_minutes(plan, progress.lengths), progress.delays)
  any time in times { time.end > minutes_per_week }
}

// Fails with `:too_late` if the day would end beyond a plan's limit of a week, or else with
// `Impossible` if the plan passes a hard curfew as it's written.
pub fn LateDay.of(take plan: Plan, take progress: Progress) -> LateDay fails Problem | Impossible {
  require every delay in progress.delays { delay.event < plan.events.size }
  require every length in progress.lengths { length.event < plan.events.size }

  claim if ends_after_week(old plan, old progress) {
    fails Problem.too_late(_)
  } else if quote(old plan, []).outcome is :impossible(listed) {
    fails Impossible { breaches } and breaches == listed
  } else {
    succeeds and result.plan == old plan and result.progress == old progress
  }

  minutes = event_minutes(plan, progress.lengths)

  // This comes before any pricing, since a longer day's bill could overflow.
  times = schedule_with(plan.events, minutes, progress.delays)
  if times.find_where(time => time.end > minutes_per_week) is some(id) {
    fail Problem.too_late(plan.events[id].name)
  }

  planned_total = match take quote(plan, []).outcome {
    :possible(bill) => bill.total
    :impossible(breaches) => fail Impossible { breaches }
  }

  priced = late_quote(plan, progress.delays, minutes)
  LateDay { plan, progress, minutes, quote: priced, planned_total }
}

// With no delay or length, a late day has the plan's own times and bill.
pub proof fn on_time_day_has_plans_bill(day: LateDay) {
  require day.progress.delays.is_empty() and day.progress.lengths.is_empty()

  claim day.quote.times == quote(day.plan, []).times
  claim quote(day.plan, []).outcome is :possible(planned)
    and day.quote.outcome is :possible(late)
    and late.invoices == planned.invoices
    and late.total == planned.total

  planned = quote(day.plan, [])
  none_starts_later(
    day.plan.events,
    day.minutes,
    day.minutes,
    [],
    day.quote.times,
    planned.times,
    day.minutes.size,
  )
  prove day.quote.times == planned.times
  if planned.outcome is :possible(usual) and day.quote.outcome is :possible(late) {
    prove every at, booking in day.plan.bookings { late.invoices[at] == usual.invoices[at] } by {
      on_time_costs_as_planned(booking.contract, booking.events.map(id => planned.times[id]))
    }
  }
}

// Whether this is the same day as `before`, but for some more lengths that were given.
pub spec fn LateDay.adds_lengths(self, before: LateDay, lengths: [Length]) -> Bool {
  @plan == before.plan
    and @progress.delays == before.progress.delays
    and @progress.lengths == before.progress.lengths + lengths
}

pub fn LateDay.is_over(self, event: EventId) -> Bool {
  @progress.now is some(now) and @quote.times[event].end <= now.minute
}

// The events that aren't over, by planned start and then by name.
pub fn LateDay.events_left(self) -> List<EventId> {
  claim every id in result { id < @plan.events.size }
  claim every id, time in @quote.times {
    result.has(id) == if @progress.now is some(now) { time.end > now.minute } else { true }
  }

  @plan.some_events_by(
    id => (@plan.events[id].earliest.minute, @plan.events[id].name[..]),
    only: id => not @is_over(id),
  )
}

// The total if the events lasted for these `minutes`, or none if the day would be impossible.
internal fn LateDay.total_with(self, minutes: [Size]) -> Money? {
  claim match late_quote(@plan, @progress.delays, minutes).outcome {
    :possible(bill) => result == bill.total
    :impossible(_) => result is none
  }

  if late_quote(@plan, @progress.delays, minutes).outcome is :possible(bill) {
    bill.total
  } else {
    none
  }
}

// Whether the day would be possible with these `minutes`, and cost no more than `limit`.
internal fn LateDay.costs_at_most(self, limit: Money, minutes: [Size]) -> Bool {
  @total_with(minutes) is some(total) and total <= limit
}

internal fn with_length(minutes: [Size], event: EventId, length: Size) -> List<Size> {
  var changed = copy minutes
  changed[event] = length
  changed
}

// For one event, the last of the `lengths` counts.
internal fn with_lengths(take minutes: List<Size>, lengths: [Length]) -> List<Size> {
  for length in lengths { minutes[length.event] = length.minutes }
  minutes
}

// How long each of a plan's events is, once these lengths are given.
internal fn event_minutes(plan: Plan, lengths: [Length]) -> List<Size> {
  claim are_lengths_of(result, plan, lengths)

  with_lengths(plan.events.map(event => event.minutes), lengths)
}

// Works out the day with these delays, if its events last for these `minutes`.
internal fn late_quote(plan: Plan, delays: [Delay], minutes: [Size]) -> Quote {
  claim is_schedule_with(result.times, plan.events, minutes, delays)

  // It has a price exactly when it keeps every hard curfew.
  claim (result.outcome is :possible(_)) == keeps_every_curfew(plan, result.times)
  claim if result.outcome is :impossible(listed) { are_the_breaches(listed, plan, result.times) }

  // Each vendor has one invoice by the usual rules, for the time from their calls.
  claim if result.outcome is :possible(priced) {
    priced.invoices.size == plan.bookings.size and every at, booking in plan.bookings {
      planned = planned_times(plan, booking)
      actual = booking.events.map(id => result.times[id])
      priced.invoices[at]
        == invoice(booking.contract, held_times(booking.contract, planned, actual))
    }
  }

  claim if result.outcome is :possible(priced) {
    priced.total == priced.invoices.sum(
      each => each.base + each.overtime + each.late_night + each.meal_breaks + each.curfew_fees
    )
  }

  times = schedule_with(plan.events, minutes, delays)
  outcome = outcome_at(
    plan,
    times,
    billed_times: booking => times_from_calls(plan, booking, times),
    prebooking_saving: _ => none,
  )

  Quote { times, outcome }
}

fn times_from_calls(plan: Plan, booking: Booking, times: [Span]) -> List<Span> {
  held_times(booking.contract, planned_times(plan, booking), event_times(booking, times))
}

// When a vendor's events were meant to happen.
fn planned_times(plan: Plan, booking: Booking) -> List<Span> {
  claim result.size == booking.events.size
    and every at, id in booking.events { result[at] == quote(plan, []).times[id] }

  booking.events.map(id => {
    start = plan.events[id].earliest.minute
    Span { start, end: start + plan.events[id].minutes }
  })
}
