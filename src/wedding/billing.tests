import ./contract { Overtime }

// Four hours are included, and then each half hour is 200.
const band = Contract {
  vendor: "band",
  events: ["dance"],
  base_price: 3000,
  included_minutes: 240,
  overtime: Overtime { block_minutes: 30, block_price: 200 },
}

fn from_hour(hour: Int, minutes: Int) -> Span {
  Span { start: hour * 60, end: hour * 60 + minutes }
}

fn Invoice.blocks(self) -> List<Int> { @shifts.map(shift => shift.overtime_blocks) }

test "each block is charged in full from its first minute" {
  expect invoice(band, [from_hour(18, 10)]).total() == 3000
  expect invoice(band, [from_hour(18, 240)]).total() == 3000
  expect invoice(band, [from_hour(18, 241)]).total() == 3200
  expect invoice(band, [from_hour(18, 270)]).total() == 3200
  expect invoice(band, [from_hour(18, 271)]).total() == 3400
}

test "setup, teardown and waiting are on the clock" {
  contract = Contract { ..band, setup_minutes: 45, teardown_minutes: 20 }
  expect invoice(contract, [from_hour(18, 60), from_hour(20, 60)]).shifts
    == [Shift { span: Span { start: 1035, end: 1280 }, overtime_minutes: 5, overtime_blocks: 1 }]
}

test "overtime across several events is rounded once" {
  expect invoice(band, [from_hour(18, 250), Span { start: 1330, end: 1340 }]).blocks() == [1]
}

test "separate spans share the included time, and are rounded separately" {
  contract = Contract { ..band, release_gap_minutes: 60 }
  billed = invoice(contract, [from_hour(22, 10), from_hour(10, 200), from_hour(16, 50)])
  expect billed.shifts.map(shift => shift.overtime_minutes) == [0, 10, 10]
  expect billed.blocks() == [0, 1, 1]
}
