import ./contract { CurfewFee }
import ./late { Progress }
import ./plan { Draft, DraftEvent, Plan }
import ./samples { dance, dinner, drinks, evening }
import ./timeline { Delay }
import ./units { Time }

fn with_shortest(shortest_dinner: Int, shortest_dance: Int) -> Draft {
  var draft = evening()
  draft.events[dinner].shortest_minutes = shortest_dinner
  draft.events[dance].shortest_minutes = shortest_dance
  draft
}

fn advised(draft: Draft, progress: Progress, step: Step = 1) -> Text {
  day = LateDay.of(Plan.of(draft), progress)
  match advise_cuts(day, step) {
    :no_cuts => "no cuts"
    :cannot_be_saved => "can't be saved"
    :cuts(lengths, total) =>
      lengths.map(cut => "{day.plan.events[cut.event].name} {cut.minutes}, ").join("") + "{total}"
  }
}

fn late_dinner(minutes: Int, now: Int? = none) -> Progress {
  Progress { delays: [Delay { event: dinner, minutes }], now: now.map(minute => Time { minute }) }
}

test "a day that costs no more than planned needs no cuts" {
  expect advised(with_shortest(0, 0), Progress {}) == "no cuts"
  expect advised(with_shortest(0, 0), Progress { delays: [Delay { event: drinks, minutes: 15 }] })
    == "no cuts"
}

test "an earlier event is cut before a later one" {
  expect advised(with_shortest(100, 0), late_dinner(15)) == "dinner 105, 10000.00"
  expect advised(with_shortest(100, 0), late_dinner(30)) == "dinner 100, dance 170, 10000.00"
}

test "if the plan's total is out of reach, the goal is the total with every cut" {
  // The photographer's block can't be avoided, and the band's second can.
  expect advised(with_shortest(120, 165), late_dinner(20)) == "dance 175, 10250.00"
  expect advised(evening(), late_dinner(20)) == "no cuts"
}

test "a cut may end an event now, and no sooner" {
  expect advised(with_shortest(0, 0), late_dinner(15, now: 1200)) == "dinner 105, 10000.00"
  expect advised(with_shortest(0, 0), late_dinner(15, now: 1201))
    == "dinner 106, dance 179, 10000.00"
  expect advised(with_shortest(0, 0), late_dinner(15, now: 1215)) == "dance 165, 10000.00"
}

test "an event that was given a length isn't cut, even if it's the planned one" {
  progress = Progress { ..late_dinner(15), lengths: [Length { event: dinner, minutes: 120 }] }
  expect advised(with_shortest(0, 0), progress) == "dance 165, 10000.00"
}

test "an impossible day is saved if its shortest is possible" {
  expect advised(with_shortest(120, 179), late_dinner(61)) == "dance 179, 11550.00"
  expect advised(with_shortest(120, 179), late_dinner(62)) == "can't be saved"
}

test "a given length that's below the shortest stays as it is, while another is cut" {
  lengths: List<Length> = [
    Length { event: dinner, minutes: 90 },
    Length { event: dance, minutes: 241 },
  ]
  expect advised(with_shortest(100, 0), Progress { ..late_dinner(30), lengths })
    == "dance 180, 10000.00"
}

// One vendor's spans join if the first ride ends after 15:10, which saves a block of 150. The other
// has a fee of 200 after 15:12.
fn rides_that_join() -> Draft {
  var draft = evening()
  draft.events = [
    DraftEvent { name: "in", at: Time { minute: 900 }, minutes: 10, shortest_minutes: 1 },
    DraftEvent { name: "out", at: Time { minute: 920 }, minutes: 5 },
  ]

  draft.contracts.truncate(2)
  draft.contracts[0].events = ["in", "out"]
  draft.contracts[0].included_minutes = 0
  draft.contracts[0].release_gap_minutes = 10
  draft.contracts[1].events = ["in"]
  draft.contracts[1].curfew_fees = [CurfewFee { after: Time { minute: 912 }, price: 200 }]
  draft
}

test "a cut goes no further than it has to, though a deeper one costs more" {
  late = Progress { delays: [Delay { event: 0, minutes: 5 }] }
  expect advised(rides_that_join(), Progress {}) == "no cuts"
  expect advised(rides_that_join(), late) == "in 7, 5150.00"
}

test "no cuts are advised if the shortest day would cost more than the uncut one" {
  var draft = rides_that_join()
  draft.contracts[1].curfew_fees = [CurfewFee { after: Time { minute: 910 }, price: 200 }]
  draft.contracts[0].release_gap_minutes = 5
  draft.events[0].shortest_minutes = 5
  expect advised(draft, Progress { delays: [Delay { event: 0, minutes: 6 }] }) == "no cuts"
}

test "a step rounds the minutes cut up, and cuts no other event" {
  expect advised(with_shortest(0, 0), late_dinner(15), step: 5) == "dinner 105, 10000.00"
  expect advised(with_shortest(0, 0), late_dinner(15), step: 7) == "dinner 99, 10000.00"
}

test "a rounded cut stops at the event's shortest, and the others are still rounded" {
  expect advised(with_shortest(100, 0), late_dinner(15), step: 60) == "dinner 100, 10000.00"
  expect advised(with_shortest(100, 0), late_dinner(30), step: 15)
    == "dinner 100, dance 165, 10000.00"
}

test "a rounded cut doesn't end an event before now" {
  expect advised(with_shortest(0, 0), late_dinner(15, now: 1197), step: 10)
    == "dinner 102, 10000.00"
  expect advised(with_shortest(0, 0), late_dinner(15, now: 1201), step: 10)
    == "dinner 106, dance 170, 10000.00"
}

// The plan costs 5,150. With "in" 15 minutes late, the first vendor's spans join, and a cut of 3
// avoids the second's fee. One of 10 also parts the spans again, which adds a block of 150.
fn rides_that_part(fee: Money) -> Draft {
  var draft = rides_that_join()
  draft.events[0].minutes = 30
  draft.events[1].at = Time { minute: 945 }
  draft.contracts[0].included_minutes = 30
  draft.contracts[1].curfew_fees = [CurfewFee { after: Time { minute: 942 }, price: fee }]
  draft
}

test "cuts are left unrounded just if rounding them would cost more, whatever the uncut day costs" {
  draft = rides_that_part(fee: each(149, 150, 151))
  late = Progress { delays: [Delay { event: 0, minutes: 15 }] }
  expect advised(draft, late, step: 5) == "in 25, 5150.00"
  expect advised(draft, late, step: 10) == "in 27, 5150.00"
}

test "the cuts that save an impossible day aren't rounded at a cost either" {
  var draft = rides_that_part(fee: 1)
  draft.contracts[1].hard_curfew = Time { minute: 944 }
  late = Progress { delays: [Delay { event: 0, minutes: 15 }] }
  expect advised(draft, late) == "in 27, 5150.00"
  expect advised(draft, late, step: 10) == "in 27, 5150.00"
}
