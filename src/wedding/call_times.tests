import ./contract { Overtime }

const shuttle = Contract {
  vendor: "shuttle",
  events: [],
  base_price: 500,
  included_minutes: 0,
  setup_minutes: 10,
  teardown_minutes: 5,
  release_gap_minutes: 60,
  overtime: Overtime { block_minutes: 30, block_price: 100 },
}

// Each ride is its planned start, its actual start and its length.
fn on_the_clock(rides: [(Int, Int, Int)]) -> List<(Int, Int)> {
  planned = rides.map(((start, _, minutes)) => Span { start, end: start + minutes })
  actual = rides.map(((_, start, minutes)) => Span { start, end: start + minutes })
  spans_of(shuttle, held_times(shuttle, planned, actual)).map(span => (span.start, span.end))
}

test "each span keeps its own call time" {
  expect on_the_clock([(900, 930, 40), (600, 620, 40)]) == [(590, 665), (890, 975)]
}

test "a span isn't split by a gap that opens in it" {
  expect on_the_clock([(600, 600, 40), (650, 900, 40)]) == [(590, 945)]
}

test "a span lasts until all of its events are over, whichever ends last" {
  expect on_the_clock([(600, 700, 40), (650, 650, 40)]) == [(590, 745)]
}

test "spans become one when they're less than a release gap apart" {
  expect on_the_clock([(600, 685, 40), (800, 830, 40)]) == [(590, 730), (790, 875)]
  expect on_the_clock([(600, 686, 40), (800, 830, 40)]) == [(590, 875)]
}

test "a span takes in those that it overtakes" {
  expect on_the_clock([(600, 1200, 40), (800, 800, 40), (1000, 1000, 0)]) == [(590, 1245)]
}
