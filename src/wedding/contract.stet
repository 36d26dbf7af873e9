// The terms of a vendor's contract.

pub module

import ./units { Minutes, Money, NightTime, PositiveMinutes, Price, Span }

pub data Contract {
  vendor: Text,
  // The events that the vendor works. The included time moves with them.
  events: List<Text>,
  base_price: Price,
  included_minutes: Minutes,
  // The vendor is on the clock for this long before and after each event.
  setup_minutes: Minutes = 0,
  teardown_minutes: Minutes = 0,
  // The shortest idle time that takes the vendor off the clock. With none, they stay on it.
  release_gap_minutes: PositiveMinutes? = none,
  overtime: Overtime,
  // What one more included hour costs if it's booked in advance.
  prebook_hour_price: Price? = none,
  meal_break: MealBreak? = none,
  curfew_fees: CurfewFees = [],
  // The vendor has to have packed up by this time, at any price.
  hard_curfew: NightTime? = none,
}

pub data Overtime {
  block_minutes: PositiveMinutes,
  block_price: Price,
  late_night: List<LateRate> = [],
}
  where late_night.all(rate => rate.block_price >= block_price),
    "a late-night price is for the whole block, so it can't be below the usual one",
    late_night.all(rate => late_night.count(other => other.from == rate.from) == 1),
    "two late-night rates begin at the same time"

// The price of a block of overtime that begins at `from` or later, and before that night ends.
pub data LateRate { from: NightTime, block_price: Price }

// The price of a block that begins at this minute.
pub spec fn Overtime.price_at(self, minute: Int) -> Money {
  in_force = @late_night
    .filter(rate => rate.from.minute <= minute < rate.from.night_end())
    .max_by(rate => rate.from.minute)
  in_force?.block_price else @block_price
}

// A paid break, owed each time that a continuous span runs past another `every_minutes`.
pub data MealBreak { every_minutes: PositiveMinutes, price: Price }

// A fee that's charged once if the vendor is on the clock after this time, before its night ends.
pub data CurfewFee { after: NightTime, price: Price }

// Whether a continuous span of work brings this fee.
pub spec fn CurfewFee.is_owed_for(self, span: Span) -> Bool {
  span.end > @after.minute and span.start < @after.night_end()
}

// With the limits in units.stet, this keeps a bill within what Money can hold.
pub type CurfewFees = List<CurfewFee> where it.size <= 1000

// A break that would fall due just as the span ends isn't owed.
pub fn MealBreak.owed_in(self, span_minutes: Int) -> Int {
  claim never panics
  claim if span_minutes > 0 {
    result * @every_minutes < span_minutes <= (result + 1) * @every_minutes
  } else {
    result == 0
  }

  if span_minutes > 0 { (span_minutes - 1) / @every_minutes } else { 0 }
}
