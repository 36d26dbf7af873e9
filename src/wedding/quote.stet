// Prices a whole day, or finds that it's impossible.

pub module

part proofs/quote

import ./billing { Invoice, invoice }
import ./plan { Booking, Draft, Plan }
import ./prebooking
import ./timeline { Delay, is_schedule, schedule }
import ./units { Money, Span, Time }

// `times` has an item for each of the plan's events.
pub data Quote { times: List<Span>, outcome: Outcome }

// An impossible day has no price, so there's nothing to compare with a budget.
pub type Outcome = possible(Bill) | impossible(List<Breach>)

// Both lists have an item for each of the plan's bookings.
pub data Bill { invoices: List<Invoice>, prebooking_savings: List<Money?>, total: Money }

pub data Breach { by: Offender, end: Time, curfew: Time }
pub type Offender = event(Text) | vendor(Text)

pub spec fn keeps_every_curfew(plan: Plan, times: [Span]) -> Bool {
  (every time in times { is_in_time(time.end, plan.hard_curfew) })
    and every booking in plan.bookings { leaves_in_time(booking, times) }
}

pub spec fn leaves_in_time(booking: Booking, times: [Span]) -> Bool {
  every id in booking.events {
    id < times.size
      and is_in_time(
        times[id].end + booking.contract.teardown_minutes,
        booking.contract.hard_curfew,
      )
  }
}

pub spec fn is_in_time(end: Int, curfew: Time?) -> Bool {
  if curfew is some(limit) { end <= limit.minute } else { true }
}

// Whether the breach says when this event ends, and that's past the day's hard curfew.
pub spec fn Breach.is_of_event(self, plan: Plan, name: Str, time: Span) -> Bool {
  @by is :event(offender)
    and offender == name
    and plan.hard_curfew == @curfew
    and @end.minute == time.end
    and @end.minute > @curfew.minute
}

// Whether the breach says when this vendor has packed up, and that's past their hard curfew.
pub spec fn Breach.is_of_vendor(self, booking: Booking, times: [Span]) -> Bool {
  last_end = @end.minute - booking.contract.teardown_minutes
  @by is :vendor(offender)
    and offender == booking.contract.vendor
    and booking.contract.hard_curfew == @curfew
    and (every id in booking.events { id < times.size and times[id].end <= last_end })
    and (any id in booking.events { times[id].end == last_end })
    and @end.minute > @curfew.minute
}

// Whether every event and vendor that passes a hard curfew is listed, and no other.
pub spec fn are_the_breaches(listed: [Breach], plan: Plan, times: [Span]) -> Bool {
  has_each_event = every id, time in times {
    is_in_time(time.end, plan.hard_curfew)
      or any breach in listed { breach.is_of_event(plan, plan.events[id].name, time) }
  }

  has_each_vendor = every booking in plan.bookings {
    leaves_in_time(booking, times) or any breach in listed { breach.is_of_vendor(booking, times) }
  }

  has_no_other = every breach in listed {
    (any id, time in times { breach.is_of_event(plan, plan.events[id].name, time) })
      or any booking in plan.bookings { breach.is_of_vendor(booking, times) }
  }

  has_each_event and has_each_vendor and has_no_other
}

// Works out the day with these delays, each counted from its event's planned start.
pub fn quote(plan: Plan, delays: [Delay]) -> Quote {
  require every delay in delays { delay.event < plan.events.size }

  claim result.times == schedule(plan.events, delays)
  claim is_schedule(result.times, plan.events, delays)

  // Nothing moves without a delay, so a delay of 0 gives the day as it was planned.
  claim if delays.all(delay => delay.minutes == 0) {
    every id, event in plan.events { result.times[id].start == event.earliest.minute }
  } by {
    none_moves(plan, delays, result.times, plan.events.size)
  }

  // A day has a price exactly when it keeps every hard curfew, whatever the budget.
  claim (result.outcome is :possible(_)) == keeps_every_curfew(plan, result.times)
  claim if result.outcome is :impossible(listed) { are_the_breaches(listed, plan, result.times) }

  // Each vendor has one invoice, for their own contract and the times of their own events. So the
  // rounding rule holds of the whole bill.
  claim if result.outcome is :possible(priced) {
    priced.invoices.size == plan.bookings.size and every at, booking in plan.bookings {
      contract = booking.contract
      worked = booking.events.map(id => result.times[id])
      priced.invoices[at] == invoice(contract, worked)
        and priced.invoices[at].rounds_once_per_span(contract, worked, contract.included_minutes)
    }
  }

  claim if result.outcome is :possible(priced) {
    priced.prebooking_savings.size == plan.bookings.size and every at, booking in plan.bookings {
      worked = booking.events.map(id => result.times[id])
      priced.prebooking_savings[at] == prebooking.saving(booking.contract, worked)
    }
  }

  // The total is every charge on those invoices, and nothing else.
  claim if result.outcome is :possible(priced) {
    priced.total == priced.invoices.sum(
      each => each.base + each.overtime + each.late_night + each.meal_breaks + each.curfew_fees
    )
  }

  times = schedule(plan.events, delays)
  outcome = outcome_at(
    plan,
    times,
    billed_times: booking => event_times(booking, times),
    prebooking_saving: booking => prebooking.saving(booking.contract, event_times(booking, times)),
  )

  Quote { times, outcome }
}

// No day gets a price if it runs past a hard curfew that the planner wrote.
pub proof fn priced_day_keeps_written_curfews(draft: Draft, delays: [Delay]) {
  require every delay in delays { delay.event < draft.events.size }

  claim if Plan.of(draft) returns plan
      and quote(plan, delays) returns day
      and day.outcome is :possible(_) {
    every id, event in plan.events {
      end = day.times[id].end
      is_in_time(end, draft.hard_curfew) and every contract in draft.contracts {
        not contract.events.has(event.name)
          or is_in_time(end + contract.teardown_minutes, contract.hard_curfew)
      }
    }
  }
}

// Prices a day whose events happen at `times`, unless it passes a hard curfew. A planned day and a
// late one differ only in the times that a vendor is billed for, and in what prebooking would save.
internal fn outcome_at(
  plan: Plan,
  times: [Span],
  billed_times: fn(Booking) -> List<Span>,
  prebooking_saving: fn(Booking) -> Money?,
) -> Outcome {
  proved require times.size == plan.events.size

  breaches = find_breaches(plan, times)
  if not breaches.is_empty() { return :impossible(breaches) }

  invoices = plan.bookings.map(booking => invoice(booking.contract, billed_times(booking)))
  prebooking_savings = plan.bookings.map(prebooking_saving)
  total = invoices.sum(each => each.total())
  :possible(Bill { invoices, prebooking_savings, total })
}

internal fn event_times(booking: Booking, times: [Span]) -> List<Span> {
  // This only repeats the code, but the proof of `quote` needs it.
  claim result == booking.events.map(id => times[id])

  booking.events.map(id => times[id])
}

fn find_breaches(plan: Plan, times: [Span]) -> List<Breach> {
  proved require times.size == plan.events.size

  claim result.is_empty() == keeps_every_curfew(plan, times)
  claim are_the_breaches(result, plan, times)

  late_events(plan, times) + plan.bookings.filter_map(booking => late_vendor(booking, times))
}

fn late_events(plan: Plan, times: [Span]) -> List<Breach> {
  proved require times.size == plan.events.size

  claim result.is_empty() == every time in times { is_in_time(time.end, plan.hard_curfew) }
  claim every id, time in times {
    is_in_time(time.end, plan.hard_curfew)
      or any breach in result { breach.is_of_event(plan, plan.events[id].name, time) }
  }

  claim every breach in result {
    any id, time in times { breach.is_of_event(plan, plan.events[id].name, time) }
  }

  curfew = plan.hard_curfew else return []
  var breaches = List<Breach>()
  for id, time in times {
    if time.end > curfew.minute {
      breaches.push(Breach {
        by: :event(plan.events[id].name),
        end: Time { minute: time.end },
        curfew,
      })
    }
  }

  breaches
}

fn late_vendor(booking: Booking, times: [Span]) -> Breach? {
  require every id in booking.events { id < times.size }

  claim (result is none) == leaves_in_time(booking, times)
  claim if result is some(breach) { breach.is_of_vendor(booking, times) }

  contract = booking.contract
  curfew = try contract.hard_curfew
  last_end = try booking.events.map(id => times[id].end).max()
  end = Time { minute: last_end + contract.teardown_minutes }
  if end.minute > curfew.minute {
    Breach { by: :vendor(contract.vendor), end, curfew }
  } else {
    none
  }
}
