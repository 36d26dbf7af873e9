import ./contract { CurfewFee, LateRate, MealBreak }
import ./units { Time }

// Four hours are included, and then each half hour is 200.
const band = Contract {
  vendor: "band",
  events: ["dance"],
  base_price: 3000,
  included_minutes: 240,
  overtime: Overtime { block_minutes: 30, block_price: 200 },
}

fn from_hour(hour: Int, minutes: Int) -> Span {
  Span { start: hour * 60, end: hour * 60 + minutes }
}

fn Invoice.blocks(self) -> List<Int> { @shifts.map(shift => shift.overtime_blocks) }

test "each block is charged in full from its first minute" {
  expect invoice(band, [from_hour(18, 10)]).total() == 3000
  expect invoice(band, [from_hour(18, 240)]).total() == 3000
  expect invoice(band, [from_hour(18, 241)]).total() == 3200
  expect invoice(band, [from_hour(18, 270)]).total() == 3200
  expect invoice(band, [from_hour(18, 271)]).total() == 3400
}

test "setup, teardown and waiting are on the clock" {
  contract = Contract { ..band, setup_minutes: 45, teardown_minutes: 20 }
  expect invoice(contract, [from_hour(18, 60), from_hour(20, 60)]).shifts
    == [Shift { span: Span { start: 1035, end: 1280 }, overtime_minutes: 5, overtime_blocks: 1 }]
}

test "overtime across several events is rounded once" {
  expect invoice(band, [from_hour(18, 250), Span { start: 1330, end: 1340 }]).blocks() == [1]
}

test "separate spans share the included time, and are rounded separately" {
  contract = Contract { ..band, release_gap_minutes: 60 }
  billed = invoice(contract, [from_hour(22, 10), from_hour(10, 200), from_hour(16, 50)])
  expect billed.shifts.map(shift => shift.overtime_minutes) == [0, 10, 10]
  expect billed.blocks() == [0, 1, 1]
}

// A block is 300 from 23:00, and 500 from midnight. The rates are out of order on purpose.
const late_band = Contract {
  ..band,
  overtime: Overtime {
    ..band.overtime,
    late_night: [
      LateRate { from: Time { minute: 1440 }, block_price: 500 },
      LateRate { from: Time { minute: 1380 }, block_price: 300 },
    ],
  },
}

test "a block has the price that's in force when it begins" {
  expect invoice(late_band, [from_hour(18, 300)]).late_night == 0
  expect invoice(late_band, [from_hour(18, 301)]).late_night == 100
  expect invoice(late_band, [from_hour(18, 361)]).total() == 3000 + 200 + 200 + 300 + 300 + 500
}

test "overtime that crosses into a late-night rate isn't rounded twice" {
  // Overtime runs from 22:50 to 23:10.
  billed = invoice(late_band, [Span { start: 1130, end: 1390 }])
  expect billed.blocks() == [1] and billed.total() == 3200
}

test "a late-night rate may begin at any time, however far off" {
  late_night: List<LateRate> = [
    LateRate { from: Time { minute: Int.min_value() }, block_price: 300 },
    LateRate { from: Time { minute: Int.max_value() }, block_price: 500 },
  ]

  // Setup puts the start of overtime before the wedding day.
  contract = Contract {
    ..band,
    setup_minutes: 270,
    overtime: Overtime { ..band.overtime, late_night },
  }

  // One's night is long over, and the other's hasn't come.
  expect invoice(contract, [from_hour(0, 30)]).total() == 3000 + 200 + 200
}

test "a curfew fee may be at any time, however far off" {
  after = Time { minute: each(Int.min_value(), Int.max_value()) }
  contract = Contract { ..band, curfew_fees: [CurfewFee { after, price: 400 }] }
  expect invoice(contract, [from_hour(0, 30)]).curfew_fees == 0
}

test "all of a night's rates end together" {
  // The blocks begin at 05:00, 05:30, 06:00 and 06:30.
  expect invoice(late_band, [from_hour(25, 360)]).total() == 3000 + 500 + 500 + 200 + 200
}

test "a rate or a fee from 06:00 lasts a day, and one from 05:59 lasts a minute" {
  (minute, late_blocks, fees) = each((360, 48, 400), (359, 0, 0))
  contract = Contract {
    ..band,
    included_minutes: 0,
    overtime: Overtime {
      ..band.overtime,
      late_night: [LateRate { from: Time { minute }, block_price: 201 }],
    },
    curfew_fees: [CurfewFee { after: Time { minute }, price: 400 }],
  }

  billed = invoice(contract, [from_hour(6, 30 * 60)])
  expect billed.late_night == Money(late_blocks) and billed.curfew_fees == Money(fees)
}

test "a meal break is owed each time that a span runs past its interval" {
  contract = Contract {
    ..band,
    release_gap_minutes: 60,
    meal_break: MealBreak { every_minutes: 120, price: 45 },
  }

  expect invoice(contract, [from_hour(12, each(0, 120))]).meal_breaks == 0
  expect invoice(contract, [from_hour(12, each(121, 240))]).total() == 3045
  expect invoice(contract, [from_hour(12, 241)]).meal_breaks == 90
  expect invoice(contract, [from_hour(12, 100), from_hour(18, 100)]).meal_breaks == 0
}

test "each curfew fee is charged once the vendor leaves after its time" {
  contract = Contract {
    ..band,
    teardown_minutes: 30,
    release_gap_minutes: 10,
    curfew_fees: [
      CurfewFee { after: Time { minute: 1380 }, price: 400 },
      CurfewFee { after: Time { minute: 1440 }, price: 700 },
    ],
  }

  expect invoice(contract, [from_hour(22, 30)]).curfew_fees == 0
  expect invoice(contract, [from_hour(22, 31)]).total() == 3400
  expect invoice(contract, [from_hour(22, 31), from_hour(24, 5)]).curfew_fees == 1100
}

test "a fee is charged once for any number of spans in its night, even one of no length" {
  contract = Contract {
    ..band,
    release_gap_minutes: 10,
    curfew_fees: [CurfewFee { after: Time { minute: 1380 }, price: 400 }],
  }

  (before, after) = (from_hour(20, 60), from_hour(34, 60))
  expect invoice(contract, [before, from_hour(24, 5), from_hour(26, 5), after]).curfew_fees == 400
  expect invoice(contract, [before, from_hour(24, 0), after]).curfew_fees == 400
  expect invoice(contract, [before, from_hour(each(23, 30), 0), after]).curfew_fees == 0
}
