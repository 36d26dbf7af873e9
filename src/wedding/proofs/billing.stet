// Lemmas about late-night rates.

part of billing

proof fn latest_rate_is_in_force(overtime: Overtime, rate: LateRate, minute: Int) {
  require overtime.late_night.has(rate) and rate.from.minute <= minute
  require every other in overtime.late_night {
    other.from.minute <= rate.from.minute or minute < other.from.minute
  }

  claim overtime.price_at(minute) == rate.block_price
}

proof fn blocks_at_one_price(first: Int, end: Int, price: Money, overtime: Overtime, shift: Shift) {
  require first <= end <= shift.overtime_blocks
  require every block in first..end {
    overtime.price_at(shift.span.end - shift.overtime_minutes + block * overtime.block_minutes)
      == price
  }

  claim surcharge_from(first, overtime, shift)
    == (price - overtime.block_price) * (end - first) + surcharge_from(end, overtime, shift)

  if first < end { blocks_at_one_price(first + 1, end, price, overtime, shift) }
}
