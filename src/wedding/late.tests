import ./plan { Draft }
import ./quote { Breach }
import ./samples { dance, dinner, drinks, evening }

fn late_evening(progress: Progress) -> LateDay { LateDay.of(Plan.of(evening()), progress) }
fn LateDay.starts(self) -> List<Int> { @quote.times.map(time => time.start) }

test "a vendor whose first event is late is paid for waiting" {
  // The band's 210 minutes still begin at 19:30. In `quote`, they'd move with the dance.
  day = late_evening(Progress { delays: [Delay { event: dance, minutes: 16 }] })
  expect day.planned_total == 10_000
  expect day.quote.outcome is :possible(bill)
    and bill.invoices.map(each => each.total()) == [2000, 3200, 5000]
    and bill.total == 10_200
}

test "a longer event pushes those after it, and a shorter one brings none before its time" {
  expect late_evening(Progress { lengths: [Length { event: drinks, minutes: 70 }] }).starts()
    == [1020, 1090, 1210]
  expect late_evening(Progress { lengths: [Length { event: dinner, minutes: 0 }] }).starts()
    == [1020, 1080, 1200]
}

test "the last length for an event counts" {
  lengths = [Length { event: dinner, minutes: 10_080 }, Length { event: dinner, minutes: 125 }]
  expect late_evening(Progress { lengths: copy lengths[..] }).minutes == [45, 125, 180]
}

test "a late day that passes a hard curfew is impossible" {
  expect late_evening(Progress { lengths: [Length { event: dance, minutes: 241 }] }).quote.outcome
    == :impossible([
      Breach { by: :vendor("venue"), end: Time { minute: 1471 }, curfew: Time { minute: 1470 } },
    ])
}

test "a late day may end with the week, and no later" {
  lengths: List<Length> = [Length { event: dance, minutes: minutes_per_week - 1200 }]
  expect late_evening(Progress { lengths }).quote.times[dance].end == minutes_per_week
  expect late_evening(Progress {
    lengths,
    delays: [Delay { event: dinner, minutes: 1 }],
  }) fails Problem.too_late("dance")
}

test "a plan that's impossible as written has no late day, even a shorter one" {
  plan = Plan.of(Draft { ..evening(), hard_curfew: Time { minute: 1379 } })
  expect LateDay.of(plan, Progress {
    lengths: [Length { event: dance, minutes: 60 }],
  }) fails Impossible { .. }
}

test "a late day has no prebooking advice" {
  var draft = evening()
  draft.contracts[1].prebook_hour_price = 1
  day = LateDay.of(Plan.of(draft), Progress { lengths: [Length { event: dance, minutes: 200 }] })
  expect day.quote.outcome is :possible(bill) and bill.prebooking_savings == [none, none, none]
}
