// Works out one vendor's spans and cost, from their contract and the times of their events.

pub module

part proofs/billing

import ./contract { Contract, CurfewFee, LateRate, Overtime }
import ./spans { are_separate, continuous_spans, is_released }
import ./units { Minutes, Money, PositiveMinutes, Span, Time }

// One continuous span of a vendor's work. Its overtime is at its end.
pub data Shift { span: Span, overtime_minutes: Int, overtime_blocks: Int }

pub data Invoice {
  shifts: List<Shift>,
  base: Money,
  overtime: Money,    // Every block, at the usual price.
  late_night: Money,  // What late-night rates add to that.
  meal_breaks: Money,
  curfew_fees: Money,
}

pub fn Invoice.total(self) -> Money {
  @base + @overtime + @late_night + @meal_breaks + @curfew_fees
}

pub type Charge = base | overtime | late_night | meal_breaks | curfew_fees

pub fn Invoice.amount(self, charge: Charge) -> Money {
  match charge {
    :base => @base
    :overtime => @overtime
    :late_night => @late_night
    :meal_breaks => @meal_breaks
    :curfew_fees => @curfew_fees
  }
}

// Whether these are the vendor's continuous spans, if their events happen at `event_times`.
pub spec fn are_spans_of(spans: [Span], contract: Contract, event_times: [Span]) -> Bool {
  setup = contract.setup_minutes
  teardown = contract.teardown_minutes
  release_gap = contract.release_gap_minutes
  covers_every_event = every time in event_times {
    any span in spans {
      span.start <= time.start - setup and time.end + teardown <= span.end
    }
  }

  reaches_no_further = every span in spans {
    (any time in event_times { span.start == time.start - setup })
      and any time in event_times { span.end == time.end + teardown }
  }

  ends_at_every_release = every time in event_times {
    (any span in spans { span.start == time.start - setup }) or any earlier in event_times {
      earlier.start < time.start
        and not is_released(earlier.end + teardown, time.start - setup, release_gap)
    }
  }

  covers_every_event
    and reaches_no_further
    and ends_at_every_release
    and are_separate(spans, release_gap)
}

pub spec fn minutes_on_clock(shifts: [Shift]) -> Int {
  shifts.sum(shift => shift.span.end - shift.span.start)
}

// Whether each shift's overtime is the part of it that comes after the allowance has run out.
pub spec fn spends_allowance_in_order(shifts: [Shift], allowance: Int) -> Bool {
  every at, shift in shifts {
    left = max(0, allowance - minutes_on_clock(shifts[..at]))
    shift.overtime_minutes == max(0, shift.span.end - shift.span.start - left)
  }
}

pub spec fn have_fewest_blocks(shifts: [Shift], block: Int) -> Bool {
  every shift in shifts {
    (shift.overtime_blocks - 1) * block < shift.overtime_minutes <= shift.overtime_blocks * block
  }
}

// Whether there's one shift for each continuous span, and it's billed for the fewest of the
// vendor's blocks that cover its overtime.
pub spec fn Invoice.rounds_once_per_span(
  self,
  contract: Contract,
  event_times: [Span],
  allowance: Int,
) -> Bool {
  are_spans_of(@shifts.map(shift => shift.span), contract, event_times)
    and spends_allowance_in_order(@shifts, allowance)
    and have_fewest_blocks(@shifts, contract.overtime.block_minutes)
    and @overtime == contract.overtime.block_price * @shifts.sum(shift => shift.overtime_blocks)
}

// What late-night rates add to a shift's blocks, leaving out those before `first_block`.
pub spec fn surcharge_from(first_block: Int, overtime: Overtime, shift: Shift) -> Money {
  overtime_start = shift.span.end - shift.overtime_minutes
  range_list(first_block, shift.overtime_blocks).sum(
    block => overtime.price_at(overtime_start + block * overtime.block_minutes)
      - overtime.block_price
  )
}

// Each fee counts once, if any of the shifts brings it.
pub spec fn fees_owed(fees: [CurfewFee], shifts: [Shift]) -> Money {
  fees.sum(fee => if shifts.any(shift => fee.is_owed_for(shift.span)) { fee.price } else { 0 })
}

// Whether the vendor is on the clock at some point from `time` until its night ends.
pub spec fn Invoice.works_night_from(self, time: Time) -> Bool {
  any shift in @shifts { shift.is_in_night_from(time) }
}

pub spec fn Shift.is_in_night_from(self, time: Time) -> Bool {
  max(@span.start, time.minute) <= min(@span.end, time.night_end() - 1)
}

// Prices a contract whose events happen at `event_times`, as if it included `extra_minutes` more.
pub fn invoice(contract: Contract, event_times: [Span], extra_minutes: Minutes = 0) -> Invoice {
  spec allowance = contract.included_minutes + extra_minutes

  claim result.rounds_once_per_span(contract, event_times, allowance)

  // Before it's rounded, overtime is just the time worked beyond what's included.
  claim result.shifts.sum(shift => shift.overtime_minutes)
    == max(0, minutes_on_clock(result.shifts) - allowance)

  // The other charges follow the contract, a block, a break or a fee at a time.
  claim result.base == contract.base_price
  claim result.late_night == result.shifts.sum(shift => surcharge_from(0, contract.overtime, shift))
  claim match contract.meal_break {
    none => result.meal_breaks == 0
    some(meal) => result.meal_breaks
      == meal.price * result.shifts.sum(shift => meal.owed_in(shift.span.minutes()))
  }

  claim result.curfew_fees == fees_owed(contract.curfew_fees, result.shifts)

  worked = spans_of(contract, event_times)
  shifts = count_overtime(worked, contract.included_minutes + extra_minutes, contract.overtime)
  proof separate_shifts_are_in_order(shifts, contract.release_gap_minutes)
  Invoice {
    shifts,
    base: contract.base_price,
    overtime: contract.overtime.block_price * shifts.sum(shift => shift.overtime_blocks),
    late_night: shifts.sum(shift => late_night_surcharge(contract.overtime, shift)),
    meal_breaks: meal_break_charge(contract, shifts),
    curfew_fees: curfew_charge(contract, shifts),
  }
}

// A vendor who's off the clock on the nights of their fees, or of their rates, pays none of them.
pub proof fn nights_off_cost_nothing(contract: Contract, event_times: [Span], extra: Minutes) {
  claim if invoice(contract, event_times, extra) returns billed and billed.curfew_fees != 0 {
    any fee in contract.curfew_fees { billed.works_night_from(fee.after) }
  }

  claim if invoice(contract, event_times, extra) returns billed and billed.late_night != 0 {
    any rate in contract.overtime.late_night { billed.works_night_from(rate.from) }
  }

  if invoice(contract, event_times, extra) returns billed {
    prove every shift in billed.shifts {
      surcharge_from(0, contract.overtime, shift) == 0
        or any rate in contract.overtime.late_night { shift.is_in_night_from(rate.from) }
    } by {
      surcharge_needs_a_night(contract.overtime, shift)
    }
  }
}

// The continuous spans of a vendor whose events happen at `event_times`.
internal inline fn spans_of(contract: Contract, event_times: [Span]) -> List<Span> {
  claim are_spans_of(result, contract, event_times)

  duties = event_times.map(time => Span {
    start: time.start - contract.setup_minutes,
    end: time.end + contract.teardown_minutes,
  })

  continuous_spans(duties, contract.release_gap_minutes)
}

// Spends the included time on the spans in order, and counts what's left of each as overtime.
fn count_overtime(worked: [Span], included_minutes: Size, overtime: Overtime) -> List<Shift> {
  claim result.map(shift => shift.span) == worked
  claim spends_allowance_in_order(result, included_minutes)
  claim have_fewest_blocks(result, overtime.block_minutes)
  claim result.sum(shift => shift.overtime_minutes)
    == max(0, minutes_on_clock(result) - included_minutes)

  var shifts = List<Shift>(), included_left: Int = included_minutes
  for span in worked {
    invariant included_left == max(0, included_minutes - minutes_on_clock(shifts))

    included = min(included_left, span.minutes())
    included_left -= included
    overtime_minutes = span.minutes() - included
    overtime_blocks = overtime_minutes.ceil_div(overtime.block_minutes)
    shifts.push(Shift { span, overtime_minutes, overtime_blocks })
  }

  shifts
}

// The blocks were counted before any rate was looked at, so a change of rate never adds one.
fn late_night_surcharge(overtime: Overtime, shift: Shift) -> Money {
  spec length = overtime.block_minutes

  proved require shift.overtime_blocks >= 0
  proved require (shift.overtime_blocks - 1) * length < shift.overtime_minutes

  claim result == surcharge_from(0, overtime, shift)

  spec overtime_start = shift.span.end - shift.overtime_minutes
  var surcharge: Money = 0, blocks_left = shift.overtime_blocks

  // Working back from the end, each rate takes the blocks that didn't begin before it.
  rates = overtime.late_night.sorted_by(rate => rate.from.minute)
  for at, rate in reverse rates {
    // The blocks that are left all begin before the rates that are done.
    invariant 0 <= blocks_left <= shift.overtime_blocks
    invariant surcharge == surcharge_from(blocks_left, overtime, shift)
    invariant blocks_left == 0 or every later in rates[at..] {
      overtime_start + (blocks_left - 1) * length < later.from.minute
    }

    earlier_blocks = blocks_before(rate.from.minute, shift, overtime.block_minutes)
    if earlier_blocks >= blocks_left { continue }

    // Those that begin after its night add nothing, since no earlier rate's night ends later.
    night_end = rate.from.minute + rate.from.minutes_until_dawn()
    first_after_night = min(blocks_left, blocks_before(night_end, shift, overtime.block_minutes))
    prove every block in earlier_blocks..first_after_night {
      overtime.price_at(overtime_start + block * length) == rate.block_price
    } by {
      prove earlier_blocks * length <= block * length <= (first_after_night - 1) * length
      latest_rate_decides(overtime, rate, overtime_start + block * length)
    }

    prove every block in first_after_night..blocks_left {
      overtime.price_at(overtime_start + block * length) == overtime.block_price
    } by {
      prove first_after_night * length <= block * length <= (blocks_left - 1) * length
      latest_rate_decides(overtime, rate, overtime_start + block * length)
    }

    proof blocks_at_one_price(earlier_blocks, first_after_night, rate.block_price, overtime, shift)
    proof blocks_at_one_price(first_after_night, blocks_left, overtime.block_price, overtime, shift)
    surcharge += (rate.block_price - overtime.block_price) * (first_after_night - earlier_blocks)
    blocks_left = earlier_blocks
  }

  // The rest begin before every rate, and add nothing.
  prove every block in 0..blocks_left {
    overtime.price_at(overtime_start + block * length) == overtime.block_price
  }

  surcharge
}

// How many of a shift's blocks begin before this minute.
fn blocks_before(minute: Int, shift: Shift, block_minutes: PositiveMinutes) -> Int {
  overtime_start = shift.span.end - shift.overtime_minutes
  (minute.clamp(overtime_start, shift.span.end) - overtime_start).ceil_div(block_minutes)
}

fn meal_break_charge(contract: Contract, shifts: [Shift]) -> Money {
  meal_break = contract.meal_break else return 0
  meal_break.price * shifts.sum(shift => meal_break.owed_in(shift.span.minutes()))
}

fn curfew_charge(contract: Contract, shifts: [Shift]) -> Money {
  proved require are_in_order(shifts)

  claim result == fees_owed(contract.curfew_fees, shifts)

  var charge: Money = 0
  for fee in contract.curfew_fees {
    if is_owed(fee, shifts) { charge += fee.price }
  }

  charge
}

// The shifts are in order, so only the first that ends after the fee's time has to be looked at.
fn is_owed(fee: CurfewFee, shifts: [Shift]) -> Bool {
  proved require are_in_order(shifts)

  claim result == shifts.any(shift => fee.is_owed_for(shift.span))

  first_late = shifts.partition_point(shift => shift.span.end <= fee.after.minute)
  shifts.get(first_late) is some(shift)
    and shift.span.start < fee.after.minute + fee.after.minutes_until_dawn()
}
