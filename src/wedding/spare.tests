import ./contract { CurfewFee }
import ./late { Length, Progress }
import ./plan { Draft, DraftEvent, Plan }
import ./samples { dance, drinks, evening }
import ./timeline { Delay }
import ./units { Time, minutes_per_week }

fn listed(draft: Draft, progress: Progress = Progress {}, up_to: Minutes = 120) -> List<Text> {
  day = LateDay.of(Plan.of(draft), progress)
  time_to_spare(day, up_to).map(spare => "{day.plan.events[spare.event].name} {spare.minutes}")
}

test "idle time adds to the time to spare" {
  expect listed(evening()) == ["drinks 15", "dinner 0", "dance 0"]
}

test "time to spare is measured against the late day's own total" {
  // The band is a minute into a block of 15.
  late = Progress { delays: [Delay { event: dance, minutes: 1 }] }
  expect listed(evening(), late) == ["drinks 30", "dinner 15", "dance 14"]
}

test "an event that ends at or before now isn't listed" {
  expect listed(evening(), Progress { now: Time { minute: 1199 } }) == ["dinner 0", "dance 0"]
  expect listed(evening(), Progress { now: Time { minute: 1200 } }) == ["dance 0"]
}

test "time to spare ends at a hard curfew, and an impossible day has none" {
  draft = Draft { ..evening(), contracts: [], hard_curfew: Time { minute: 1385 } }
  expect listed(draft) == ["drinks 20", "dinner 5", "dance 5"]
  expect listed(draft, Progress { lengths: [Length { event: dance, minutes: 186 }] }).is_empty()
}

fn lone(name: Str, start: Int, minutes: Minutes) -> DraftEvent {
  DraftEvent { name, at: Time { minute: start }, minutes }
}

test "events are in order of planned start and then of name, however they're delayed" {
  draft = Draft { events: [lone("b", 600, 5), lone("c", 500, 5), lone("a", 600, 5)] }
  c = Plan.of(draft).find_event("c") else panic("it's in the draft")
  late = Progress { delays: [Delay { event: c, minutes: 200 }] }
  expect listed(draft, late, up_to: 0) == ["c 0", "a 0", "b 0"]
}

test "time to spare ends at the first rise, even if the bill falls again" {
  // The fee of 50 comes after 5 minutes. After 10, the spans join, which saves 150.
  var draft = Draft { events: [lone("a", 900, 1), lone("b", 920, 1)] }
  draft.contracts = [evening().contracts[0], evening().contracts[1]]
  edit shuttle = draft.contracts[0]
  shuttle.events = ["a", "b"]
  shuttle.included_minutes = 0
  shuttle.release_gap_minutes = 10
  draft.contracts[1].events = ["a"]
  draft.contracts[1].curfew_fees = [CurfewFee { after: Time { minute: 906 }, price: 50 }]
  expect listed(draft)[0] == "a 5"
}

test "the limit of a week doesn't end the time to spare" {
  draft = Draft { events: [lone("fair", 0, minutes_per_week)] }
  expect listed(draft, up_to: minutes_per_week) == ["fair 10080"]
}

test "a step rounds time to spare down, and keeps whether there may be more" {
  // The drinks have 15 minutes to spare.
  (up_to, step, minutes, is_at_least) = each(
    (120, 5, 15, false),
    (120, 4, 12, false),
    (120, 60, 0, false),
    (16, 10, 10, false),
    (15, 10, 10, true),
    (9, 10, 0, true),
  )

  day = LateDay.of(Plan.of(evening()), Progress {})
  expect time_to_spare(day, up_to, step)[0] == Spare { event: drinks, minutes, is_at_least }
}
