// Lemmas about late-night rates and curfew fees.

part of billing

proof fn latest_rate_decides(overtime: Overtime, rate: LateRate, minute: Int) {
  require overtime.late_night.has(rate) and rate.from.minute <= minute
  require every other in overtime.late_night {
    other.from.minute <= rate.from.minute or minute < other.from.minute
  }

  claim overtime.price_at(minute)
    == if minute < rate.from.night_end() { rate.block_price } else { overtime.block_price }
}

proof fn blocks_at_one_price(first: Int, end: Int, price: Money, overtime: Overtime, shift: Shift) {
  require first <= end <= shift.overtime_blocks
  require every block in first..end {
    overtime.price_at(shift.span.end - shift.overtime_minutes + block * overtime.block_minutes)
      == price
  }

  claim surcharge_from(first, overtime, shift)
    == (price - overtime.block_price) * (end - first) + surcharge_from(end, overtime, shift)

  if first < end { blocks_at_one_price(first + 1, end, price, overtime, shift) }
}

proof fn surcharge_needs_a_night(overtime: Overtime, shift: Shift) {
  spec length = overtime.block_minutes

  require (shift.overtime_blocks - 1) * length
    < shift.overtime_minutes
    <= shift.span.end - shift.span.start

  claim surcharge_from(0, overtime, shift) == 0
    or any rate in overtime.late_night { shift.is_in_night_from(rate.from) }

  if shift.overtime_blocks > 0
      and not overtime.late_night.any(rate => shift.is_in_night_from(rate.from)) {
    prove every block in 0..shift.overtime_blocks {
      overtime.price_at(shift.span.end - shift.overtime_minutes + block * length)
        == overtime.block_price
    }
  }
}

spec fn are_in_order(shifts: [Shift]) -> Bool {
  every at, later in shifts {
    every earlier in shifts[..at] { earlier.span.end <= later.span.start }
  }
}

proof fn separate_shifts_are_in_order(shifts: [Shift], release_gap: PositiveMinutes?) {
  require are_separate(shifts.map(shift => shift.span), release_gap)

  claim are_in_order(shifts)

  if shifts.size > 0 {
    separate_shifts_are_in_order(shifts[..shifts.size - 1], release_gap)
  }
}
