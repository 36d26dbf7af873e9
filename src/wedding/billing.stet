// Works out one vendor's spans and cost, from their contract and the times of their events.

pub module

part proofs/billing

import ./contract { Contract, LateRate, Overtime }
import ./spans { are_separate, continuous_spans, is_released }
import ./units { Minutes, Money, Span, Time }

// One continuous span of a vendor's work. Its overtime is at its end.
pub data Shift { span: Span, overtime_minutes: Int, overtime_blocks: Int }

pub data Invoice {
  shifts: List<Shift>,
  base: Money,
  overtime: Money,    // Every block, at the usual price.
  late_night: Money,  // What late-night rates add to that.
  meal_breaks: Money,
  curfew_fees: Money,
}

pub fn Invoice.total(self) -> Money {
  @base + @overtime + @late_night + @meal_breaks + @curfew_fees
}

pub type Charge = base | overtime | late_night | meal_breaks | curfew_fees

pub fn Invoice.amount(self, charge: Charge) -> Money {
  match charge {
    :base => @base
    :overtime => @overtime
    :late_night => @late_night
    :meal_breaks => @meal_breaks
    :curfew_fees => @curfew_fees
  }
}

// Whether these are the vendor's continuous spans, if their events happen at `event_times`.
pub spec fn are_spans_of(spans: [Span], contract: Contract, event_times: [Span]) -> Bool {
  setup = contract.setup_minutes
  teardown = contract.teardown_minutes
  release_gap = contract.release_gap_minutes
  covers_every_event = every time in event_times {
    any span in spans {
      span.start <= time.start - setup and time.end + teardown <= span.end
    }
  }

  reaches_no_further = every span in spans {
    (any time in event_times { span.start == time.start - setup })
      and any time in event_times { span.end == time.end + teardown }
  }

  ends_at_every_release = every time in event_times {
    (any span in spans { span.start == time.start - setup }) or any earlier in event_times {
      earlier.start < time.start
        and not is_released(earlier.end + teardown, time.start - setup, release_gap)
    }
  }

  covers_every_event
    and reaches_no_further
    and ends_at_every_release
    and are_separate(spans, release_gap)
}

pub spec fn minutes_on_clock(shifts: [Shift]) -> Int {
  shifts.sum(shift => shift.span.end - shift.span.start)
}

// Whether each shift's overtime is the part of it that comes after the allowance has run out.
pub spec fn spends_allowance_in_order(shifts: [Shift], allowance: Int) -> Bool {
  every at, shift in shifts {
    left = max(0, allowance - minutes_on_clock(shifts[..at]))
    shift.overtime_minutes == max(0, shift.span.end - shift.span.start - left)
  }
}

pub spec fn have_fewest_blocks(shifts: [Shift], block: Int) -> Bool {
  every shift in shifts {
    (shift.overtime_blocks - 1) * block < shift.overtime_minutes <= shift.overtime_blocks * block
  }
}

// Whether there's one shift for each continuous span, and it's billed for the fewest of the
// vendor's blocks that cover its overtime.
pub spec fn Invoice.rounds_once_per_span(
  self,
  contract: Contract,
  event_times: [Span],
  allowance: Int,
) -> Bool {
  are_spans_of(@shifts.map(shift => shift.span), contract, event_times)
    and spends_allowance_in_order(@shifts, allowance)
    and have_fewest_blocks(@shifts, contract.overtime.block_minutes)
    and @overtime == contract.overtime.block_price * @shifts.sum(shift => shift.overtime_blocks)
}

// What late-night rates add to a shift's blocks, leaving out those before `first_block`.
pub spec fn surcharge_from(first_block: Int, overtime: Overtime, shift: Shift) -> Money {
  overtime_start = shift.span.end - shift.overtime_minutes
  range_list(first_block, shift.overtime_blocks).sum(
    block => overtime.price_at(overtime_start + block * overtime.block_minutes)
      - overtime.block_price
  )
}

// Whether the vendor is on the clock at some point from `time` until its night ends.
pub spec fn Invoice.works_night_from(self, time: Time) -> Bool {
  any shift in @shifts {
    max(shift.span.start, time.minute) <= min(shift.span.end, time.night_end() - 1)
  }
}

// Prices a contract whose events happen at `event_times`, as if it included `extra_minutes` more.
pub fn invoice(contract: Contract, event_times: [Span], extra_minutes: Minutes = 0) -> Invoice {
  spec allowance = contract.included_minutes + extra_minutes

  claim result.rounds_once_per_span(contract, event_times, allowance)

  // Before it's rounded, overtime is just the time worked beyond what's included.
  claim result.shifts.sum(shift => shift.overtime_minutes)
    == max(0, minutes_on_clock(result.shifts) - allowance)

  // The other charges follow the contract, a block, a break or a fee at a time.
  claim result.base == contract.base_price
  claim result.late_night == result.shifts.sum(shift => surcharge_from(0, contract.overtime, shift))
  claim match contract.meal_break {
    none => result.meal_breaks == 0
    some(meal) => result.meal_breaks
      == meal.price * result.shifts.sum(shift => meal.owed_in(shift.span.minutes()))
  }

  claim result.curfew_fees
    == contract.curfew_fees
      .filter(fee => result.shifts.any(shift => fee.is_owed_for(shift.span)))
      .sum(fee => fee.price)

  // A vendor who's off the clock on the nights of their fees, or of their rates, pays none of them.
  claim result.curfew_fees == 0
    or any fee in contract.curfew_fees { result.works_night_from(fee.after) }

  claim result.late_night == 0
    or any rate in contract.overtime.late_night { result.works_night_from(rate.from) }

  duties = event_times.map(time => Span {
    start: time.start - contract.setup_minutes,
    end: time.end + contract.teardown_minutes,
  })

  worked = continuous_spans(duties, contract.release_gap_minutes)
  shifts = count_overtime(worked, contract.included_minutes + extra_minutes, contract.overtime)
  Invoice {
    shifts,
    base: contract.base_price,
    overtime: contract.overtime.block_price * shifts.sum(shift => shift.overtime_blocks),
    late_night: shifts.sum(shift => late_night_surcharge(contract.overtime, shift)),
    meal_breaks: meal_break_charge(contract, shifts),
    curfew_fees: curfew_charge(contract, shifts),
  }
}

// Spends the included time on the spans in order, and counts what's left of each as overtime.
fn count_overtime(worked: [Span], included_minutes: Size, overtime: Overtime) -> List<Shift> {
  claim result.map(shift => shift.span) == worked
  claim spends_allowance_in_order(result, included_minutes)
  claim have_fewest_blocks(result, overtime.block_minutes)
  claim result.sum(shift => shift.overtime_minutes)
    == max(0, minutes_on_clock(result) - included_minutes)

  var shifts = List<Shift>(), included_left: Int = included_minutes
  for span in worked {
    invariant included_left == max(0, included_minutes - minutes_on_clock(shifts))

    included = min(included_left, span.minutes())
    included_left -= included
    overtime_minutes = span.minutes() - included
    overtime_blocks = overtime_minutes.ceil_div(overtime.block_minutes)
    shifts.push(Shift { span, overtime_minutes, overtime_blocks })
  }

  shifts
}

// The blocks were counted before any rate was looked at, so a change of rate never adds one.
fn late_night_surcharge(overtime: Overtime, shift: Shift) -> Money {
  spec length = overtime.block_minutes

  proved require shift.overtime_blocks >= 0
  proved require (shift.overtime_blocks - 1) * length < shift.overtime_minutes

  claim result == surcharge_from(0, overtime, shift)

  overtime_start = shift.span.end - shift.overtime_minutes
  var surcharge: Money = 0, blocks_left = shift.overtime_blocks

  // Working back from the end, each rate takes the blocks that didn't begin before it.
  rates = overtime.late_night.sorted_by(rate => rate.from.minute)
  for at, rate in reverse rates {
    // The blocks that are left all begin before the rates that are done.
    invariant 0 <= blocks_left <= shift.overtime_blocks
    invariant surcharge == surcharge_from(blocks_left, overtime, shift)
    invariant blocks_left == 0 or every later in rates[at..] {
      overtime_start + (blocks_left - 1) * length < later.from.minute
    }

    applies_from = rate.from.minute.clamp(overtime_start, shift.span.end)
    earlier_blocks = (applies_from - overtime_start).ceil_div(overtime.block_minutes)
    prove earlier_blocks == 0 or overtime_start + (earlier_blocks - 1) * length < rate.from.minute
    if earlier_blocks >= blocks_left { continue }
    prove rate.from.minute <= overtime_start + earlier_blocks * length
    prove every block in earlier_blocks..blocks_left {
      overtime.price_at(overtime_start + block * length) == rate.block_price
    } by {
      prove earlier_blocks * length <= block * length <= (blocks_left - 1) * length
      latest_rate_is_in_force(overtime, rate, overtime_start + block * length)
    }

    proof blocks_at_one_price(earlier_blocks, blocks_left, rate.block_price, overtime, shift)
    surcharge += (rate.block_price - overtime.block_price) * (blocks_left - earlier_blocks)
    blocks_left = earlier_blocks
  }

  // The rest begin before every rate, and add nothing.
  prove every block in 0..blocks_left {
    overtime.price_at(overtime_start + block * length) == overtime.block_price
  } by {
    prove block * length <= (blocks_left - 1) * length
  }

  surcharge
}

fn meal_break_charge(contract: Contract, shifts: [Shift]) -> Money {
  meal_break = contract.meal_break else return 0
  meal_break.price * shifts.sum(shift => meal_break.owed_in(shift.span.minutes()))
}

fn curfew_charge(contract: Contract, shifts: [Shift]) -> Money {
  last = shifts.last() else return 0
  contract.curfew_fees.filter(fee => last.span.end > fee.after.minute).sum(fee => fee.price)
}
