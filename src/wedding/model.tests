// A slow model of a wedding day. It walks through the day a minute at a time, and shares only types
// with the library. against_model.tests compares the two.

import ./billing { Charge, Invoice, Shift }
import ./contract { Contract, CurfewFee, Overtime }
import ./outlook { Change }
import ./plan { Draft }
import ./quote { Breach }
import ./units { Money, Span, Time }

// Times are in minutes from the midnight that begins the wedding day.
pub data Period { start: Int, end: Int }

pub fn Period.minutes(self) -> Int { @end - @start }

// The model knows an event by its name, where the library has an id.
pub data NamedDelay { event: Text, minutes: Int }
pub data NamedLength { event: Text, minutes: Int }

// Keeps an event from starting before a time.
pub data Hold { event: Text, until: Int }

// Pushes events later until nothing moves, and returns when each happens. `lengths` replace the
// draft's.
pub fn settle(draft: Draft, holds: [Hold], lengths: [NamedLength] = []) -> Map<Text, Period> {
  var times = Map.of(draft.events, event => (event.name, Period { start: 0, end: 0 }))
  for _ in draft.events {
    for event in draft.events {
      var start = event.at?.minute else 0
      for hold in holds {
        if hold.event == event.name { start = max(start, hold.until) }
      }

      for link in event.after { start = max(start, times[link.event].end + link.gap_minutes) }
      given = lengths.last_where(length => length.event == event.name)
      times[event.name] = Period { start, end: start + (given?.minutes else event.minutes) }
    }
  }

  times
}

// Each delay is counted from its event's planned start.
pub fn holds_for(delays: [NamedDelay], planned: Map<Text, Period>) -> List<Hold> {
  delays.map(delay => Hold {
    event: delay.event,
    until: planned[delay.event].start + delay.minutes,
  })
}

pub fn is_on_clock(contract: Contract, duties: [Period], minute: Int) -> Bool {
  if duties.any(duty => duty.start <= minute < duty.end) { return true }
  idle_from = duties.map(duty => duty.end).filter(end => end <= minute).max() else return false
  idle_to = duties.map(duty => duty.start).filter(start => start > minute).min() else return false
  not (contract.release_gap_minutes is some(gap) and idle_to - idle_from >= gap)
}

pub fn duties_of(contract: Contract, times: Map<Text, Period>) -> List<Period> {
  contract.events.map(name => Period {
    start: times[name].start - contract.setup_minutes,
    end: times[name].end + contract.teardown_minutes,
  })
}

fn leaves_at(duties: [Period]) -> Int {
  duties.map(duty => duty.end).max() else panic("a contract has an event")
}

// Whether `time` has come by this minute, and there's been no 06:00 since.
pub fn is_in_night(time: Time, minute: Int) -> Bool {
  latest_dawn = minute - (minute - 6 * 60).floor_mod(24 * 60)
  latest_dawn <= time.minute <= minute
}

fn owes(fee: CurfewFee, shifts: [Shift], duties: [Period]) -> Bool {
  for shift in shifts {
    for minute in shift.span.start..shift.span.end {
      if is_in_night(fee.after, minute) { return true }
    }
  }

  // A duty of no minutes counts too.
  duties.any(duty => duty.start > fee.after.minute and is_in_night(fee.after, duty.start))
}

// A span of no minutes has no shift here.
fn cost(contract: Contract, duties: [Period]) -> Invoice {
  arrives = duties.map(duty => duty.start).min() else panic("a contract has an event")
  leaves = leaves_at(duties)
  var owed = Invoice {
    shifts: [],
    base: contract.base_price,
    overtime: 0,
    late_night: 0,
    meal_breaks: 0,
    curfew_fees: 0,
  }

  var worked = 0, unbroken = 0, paid_ahead = 0
  for minute in arrives..leaves {
    if not is_on_clock(contract, duties, minute) {
      (unbroken, paid_ahead) = (0, 0)
      continue
    }

    span = Span { start: minute - unbroken, end: minute + 1 }
    if unbroken == 0 {
      owed.shifts.push(Shift { span, overtime_minutes: 0, overtime_blocks: 0 })
    }

    edit shift = owed.shifts[owed.shifts.size - 1]
    shift.span = span
    if contract.meal_break is some(meal) and unbroken > 0 and unbroken % meal.every_minutes == 0 {
      owed.meal_breaks += meal.price
    }

    unbroken += 1
    worked += 1
    if worked <= contract.included_minutes { continue }
    if paid_ahead == 0 {
      shift.overtime_blocks += 1
      owed.overtime += contract.overtime.block_price
      owed.late_night += block_price(contract.overtime, minute) - contract.overtime.block_price
      paid_ahead = contract.overtime.block_minutes
    }

    shift.overtime_minutes += 1
    paid_ahead -= 1
  }

  for fee in contract.curfew_fees {
    if owes(fee, owed.shifts, duties) { owed.curfew_fees += fee.price }
  }

  owed
}

fn block_price(overtime: Overtime, minute: Int) -> Money {
  var price: Money = overtime.block_price
  for rate in overtime.late_night.sorted_by(each => each.from.minute) {
    if is_in_night(rate.from, minute) { price = rate.block_price }
  }

  price
}

// The invoices are worked out even if the day is impossible.
pub data Day { times: Map<Text, Period>, invoices: List<Invoice>, breaches: List<Breach> }

pub fn model_day(draft: Draft, delays: [NamedDelay]) -> Day {
  times = settle(draft, holds_for(delays, planned: settle(draft, [])))
  day_of(draft, times, contract => duties_of(contract, times))
}

pub fn day_of(
  draft: Draft,
  times: Map<Text, Period>,
  duties_for: fn(Contract) -> List<Period>,
) -> Day {
  var invoices = List<Invoice>(), breaches = List<Breach>()
  for name, time in times {
    if draft.hard_curfew is some(curfew) and time.end > curfew.minute {
      breaches.push(Breach { by: :event(name), end: Time { minute: time.end }, curfew })
    }
  }

  for contract in draft.contracts {
    duties = duties_for(contract)
    invoices.push(cost(contract, duties))
    end = Time { minute: leaves_at(duties) }
    if contract.hard_curfew is some(curfew) and end.minute > curfew.minute {
      breaches.push(Breach { by: :vendor(contract.vendor), end, curfew })
    }
  }

  Day { times, invoices, breaches }
}

fn items(owed: Invoice) -> List<(Charge, Money)> {
  [
    (:base, owed.base),
    (:overtime, owed.overtime),
    (:late_night, owed.late_night),
    (:meal_breaks, owed.meal_breaks),
    (:curfew_fees, owed.curfew_fees),
  ]
}

// Returns none if the day is impossible.
pub fn Day.total(self) -> Money? {
  if not @breaches.is_empty() { return none }
  @invoices.sum(owed => items(owed).sum(((_, amount)) => amount))
}

// Each charge that differs between two days.
pub fn causes(draft: Draft, before: Day, after: Day) -> List<Change> {
  var found = List<Change>()
  for at, contract in draft.contracts {
    for row, (charge, now) in items(after.invoices[at]) {
      (_, was) = items(before.invoices[at])[row]
      if now != was {
        found.push(Change { vendor: contract.vendor, charge, amount: now - was })
      }
    }
  }

  found
}

// Returns the draft with one contract rewritten to include another hour, if that's on offer.
pub fn prebooked(take draft: Draft, at: Int) -> Draft {
  edit contract = draft.contracts[at]
  if contract.prebook_hour_price is some(price) {
    contract.base_price += price
    contract.included_minutes += 60
  }

  draft
}
