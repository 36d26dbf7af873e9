// The terms of a vendor's contract.

pub module

import ./units { Minutes, PositiveMinutes, Price }

pub data Contract {
  vendor: Text,
  // The events that the vendor works. The included time moves with them.
  events: List<Text>,
  base_price: Price,
  included_minutes: Minutes,
  // The vendor is on the clock for this long before and after each event.
  setup_minutes: Minutes = 0,
  teardown_minutes: Minutes = 0,
  // The shortest idle time that takes the vendor off the clock. With none, they stay on it.
  release_gap_minutes: PositiveMinutes? = none,
  overtime: Overtime,
}

pub data Overtime { block_minutes: PositiveMinutes, block_price: Price }
