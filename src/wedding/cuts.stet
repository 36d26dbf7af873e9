// Says which events to shorten, to get a late day back to the plan's total.
//
// A shorter day isn't always cheaper, since spans part and blocks move. So every length is priced,
// and a binary search would be wrong.
//
// The search works on a list of `minutes`, which says how long every event is. Its answer is a list
// of `cuts`, which has a `Length` for just the events that it shortens.

pub module

part proofs/cuts

import ./late {
  LateDay, Length, Progress, ends_after_week, event_minutes, late_quote, with_length, with_lengths,
}
import ./timeline { EventId, is_schedule_with, none_starts_later, schedule_with }
import ./units { Money, Span, Step }

pub type Advice =
  | no_cuts
  | cuts(lengths: List<Length>, total: Money)  // By planned start, and then by name.
  | cannot_be_saved                            // No cuts can make the day possible.

// Whether an event's shortest length, and the time now, allow it to be cut to this length.
pub spec fn may_cut(day: LateDay, event: Int, minutes: Int) -> Bool {
  0 <= event < day.minutes.size
    and day.plan.events[event].shortest_minutes is some(shortest)
    and shortest <= minutes < day.minutes[event]
    and if day.progress.now is some(now) {
      day.quote.times[event].start + minutes >= now.minute
    } else {
      true
    }
}

// Whether an event may have this length, and no shorter one.
spec fn is_fully_cut(day: LateDay, event: EventId, length: Size) -> Bool {
  event < day.minutes.size
    and (length == day.minutes[event] or may_cut(day, event, length))
    and every shorter in 0..length { not may_cut(day, event, shorter) }
}

pub spec fn keeps_given_lengths(day: LateDay, cuts: [Length]) -> Bool {
  every cut in cuts {
    every given in day.progress.lengths { given.event != cut.event }
  }
}

// Whether two times for an event differ only from `now` on.
pub spec fn is_same_until(now: Int, a: Span, b: Span) -> Bool {
  min(a.start, now) == min(b.start, now) and min(a.end, now) == min(b.end, now)
}

// Whether these cut the same events as `needed`, in the same order, and each by as much or more.
pub spec fn are_as_deep(cuts: [Length], needed: [Length]) -> Bool {
  cuts.size == needed.size and every at, cut in cuts {
    cut.event == needed[at].event and cut.minutes <= needed[at].minutes
  }
}

// Whether each event has the length that it's cut to, or else the one that it had.
spec fn are_minutes_after(minutes: [Size], day: LateDay, cuts: [Length]) -> Bool {
  minutes.size == day.minutes.size and every id, length in minutes {
    length == (cuts.last_where(cut => cut.event == id)?.minutes else day.minutes[id])
  }
}

// The most that the day should cost. It's none if the day is impossible at its shortest.
pub spec fn goal_of(day: LateDay) -> Money? {
  max(day.planned_total, try day.total_with(choose_shortest_day(day)))
}

// Whether an event could be longer with the goal still met, if the others keep their `minutes`.
spec fn could_be_longer(day: LateDay, goal: Money, event: EventId, minutes: [Size]) -> Bool {
  event < minutes.size
    and event < day.minutes.size
    and any length in minutes[event] + 1..=day.minutes[event] {
      day.costs_at_most(goal, with_length(minutes, event, length))
    }
}

// An event that was given a length is cut only if no cuts to the others make the day possible.
//
// Each cut is rounded up to a multiple of `step`, or as near to that as its event may be cut.
// If rounding would raise the total, the cuts are all left unrounded.
//
// The cuts may not be the cheapest, or the fewest minutes.
pub fn advise_cuts(day: LateDay, step: Step = 1) -> Advice {
  // A step doesn't change whether there are cuts, or which events they're to, or make one smaller.
  claim match exact_cuts(day) {
    :cuts(needed, _) => result is :cuts(listed, _) and are_as_deep(listed, needed)
    else => result == exact_cuts(day)
  }

  claim if step == 1 { result == exact_cuts(day) }

  // The cuts are all rounded, unless that would raise the total.
  claim if exact_cuts(day) is :cuts(needed, unrounded) {
    rounded = round_cuts(day, needed, step)
    day.total_with(minutes_after(day, rounded)) is some(with_rounded)
      and if with_rounded > unrounded {
        result == exact_cuts(day)
      } else {
        result == :cuts(rounded, with_rounded)
      }
  }

  // At any step, the cuts meet the goal, save money, and cost no more than with no step.
  claim if result is :cuts(_, advised) { goal_of(day) is some(most) and advised <= most }
  claim if result is :cuts(_, advised) and day.quote.outcome is :possible(uncut) {
    advised < uncut.total
  }

  claim if result is :cuts(_, advised) {
    exact_cuts(day) is :cuts(_, unrounded) and advised <= unrounded
  }

  claim if result is :cuts(listed, _) {
    every cut in listed { may_cut(day, cut.event, cut.minutes) }
  }

  // Giving the lengths back makes a possible day, with exactly the advised total.
  claim if result is :cuts(listed, advised) {
    every after: LateDay {
      if after.adds_lengths(day, listed) {
        after.quote.outcome is :possible(bill) and bill.total == advised
      }
    }
  }

  exact = exact_cuts(day)
  :cuts(needed, exact_total) = exact else return exact
  rounded = round_cuts(day, needed, step)
  prove if step == 1 { rounded == needed }
  proof given_back(day, rounded)

  // So the panic below can't happen.
  prove if day.total_with(minutes_after(day, rounded)) returns priced { priced is not none } by {
    deeper_cuts_stay_possible(day, rounded, needed)
  }

  total =
    day.total_with(minutes_after(day, rounded)) else panic("deeper cuts pass no more hard curfews")
  if total > exact_total { exact } else { :cuts(rounded, total) }
}

// The advice to the minute.
fn exact_cuts(day: LateDay) -> Advice {
  // Cuts are advised just when the day misses the goal, and they meet it.
  claim match goal_of(day) {
    none => result is :cannot_be_saved
    some(most) => if day.quote.outcome is :possible(uncut) and uncut.total <= most {
      result is :no_cuts
    } else {
      result is :cuts(_, advised) and advised <= most
    }
  }

  claim if result is :cuts(listed, _) {
    every cut in listed { may_cut(day, cut.event, cut.minutes) }
  }

  claim if result is :cuts(listed, advised) {
    day.total_with(minutes_after(day, listed)) == advised
  }

  // No one cut could be dropped or made smaller.
  claim if result is :cuts(listed, _) and goal_of(day) is some(most) {
    every cut in listed {
      not could_be_longer(day, most, cut.event, minutes_after(day, listed))
    }
  }

  shortest = choose_shortest_day(day)
  shortest_total = day.total_with(shortest) else return :cannot_be_saved
  goal = max(day.planned_total, shortest_total)
  if day.costs_at_most(goal, day.minutes) { return :no_cuts }

  left = day.events_left()
  kept = keep_later_events_long(day, goal, left, shortest)
  total = day.total_with(kept) else panic("each length was kept only if the goal was still met")
  cuts = left
    .filter(event => kept[event] < day.minutes[event])
    .map(event => Length { event, minutes: kept[event] })
  prove every id, length in kept {
    length == day.minutes[id] or any cut in cuts { cut.event == id }
  }

  prove are_minutes_after(kept, day, cuts)
  prove minutes_after(day, cuts) == kept

  :cuts(cuts, total)
}

// Every event's minutes when the day is at its shortest. Cutting a given length is the last resort.
fn choose_shortest_day(day: LateDay) -> List<Size> {
  claim match day.total_with(shortest_keeping_given(day)) {
    some(_) => result == shortest_keeping_given(day)
    none => result == shortest_cutting_given(day)
  }

  minutes = shortest_keeping_given(day)
  if day.total_with(minutes) is none { shortest_cutting_given(day) } else { minutes }
}

fn shortest_keeping_given(day: LateDay) -> List<Size> {
  claim result.size == day.minutes.size and every id, length in result {
    if any given in day.progress.lengths { given.event == id } {
      length == day.minutes[id]
    } else {
      is_fully_cut(day, id, length)
    }
  }

  List.filled_by(day.minutes.size, event => {
    is_given = day.progress.lengths.any(given => given.event == event)
    if is_given { day.minutes[event] } else { shortest_allowed(day, event) }
  })
}

fn shortest_cutting_given(day: LateDay) -> List<Size> {
  claim result.size == day.minutes.size
    and every id, length in result { is_fully_cut(day, id, length) }

  List.filled_by(day.minutes.size, event => shortest_allowed(day, event))
}

// Other cuts don't change this. They only move an event whose start is still to come, and never to
// before now.
fn shortest_allowed(day: LateDay, event: EventId) -> Size {
  uncut = day.minutes[event]
  shortest = day.plan.events[event].shortest_minutes else return uncut

  // A given length may already be below the shortest.
  if uncut < shortest or day.is_over(event) { return uncut }
  start = day.quote.times[event].start
  if day.progress.now is some(now) and now.minute > start + shortest {
    now.minute - start
  } else {
    shortest
  }
}

// Starts from the shortest `minutes`, and gives back what it can to each event, from the last.
// Lengthening one can make room for another, so this repeats until nothing changes.
fn keep_later_events_long(
  day: LateDay,
  goal: Money,
  events: [EventId],
  take minutes: List<Size>,
) -> List<Size> {
  proved require minutes.size == day.minutes.size and every id in events { id < minutes.size }
  proved require every id, length in minutes { length <= day.minutes[id] }

  claim result.size == day.minutes.size
  claim every id, length in result { (old minutes)[id] <= length <= day.minutes[id] }
  claim if day.costs_at_most(goal, old minutes) { day.costs_at_most(goal, result) }
  claim every event in events { not could_be_longer(day, goal, event, result) }

  loop {
    invariant if day.costs_at_most(goal, old minutes) { day.costs_at_most(goal, minutes) }

    var has_changed = false
    for at, event in reverse events {
      invariant has_changed
        or every later in events[at..] { not could_be_longer(day, goal, later, minutes) }

      longest = longest_within(day, goal, event, minutes)
      if longest > minutes[event] {
        minutes[event] = longest
        has_changed = true
      }
    }

    if not has_changed { return minutes }
  }
}

// The longest that one event can be with the goal still met, if the others keep their `minutes`.
fn longest_within(day: LateDay, goal: Money, event: EventId, minutes: [Size]) -> Size {
  for length in reverse minutes[event] + 1..day.minutes[event] + 1 {
    if day.costs_at_most(goal, with_length(minutes, event, length)) { return length }
  }

  minutes[event]
}

fn round_cuts(day: LateDay, cuts: [Length], step: Step) -> List<Length> {
  proved require every cut in cuts { may_cut(day, cut.event, cut.minutes) }

  claim result.size == cuts.size
    and every at, cut in cuts { result[at] == round_cut(day, cut, step) }

  cuts.map(cut => round_cut(day, cut, step))
}

fn round_cut(day: LateDay, cut: Length, step: Step) -> Length {
  proved require may_cut(day, cut.event, cut.minutes)

  // It's the next multiple of the step, or else the deepest cut that's allowed.
  claim result.event == cut.event and may_cut(day, cut.event, result.minutes)
  claim result.minutes <= cut.minutes and every length in result.minutes + 1..=cut.minutes {
    (day.minutes[cut.event] - length) % step != 0
  }

  claim (day.minutes[cut.event] - result.minutes) % step == 0
    or not may_cut(day, cut.event, result.minutes - 1)

  uncut = day.minutes[cut.event]
  lost = (uncut - cut.minutes).round_up(step)
  Length { event: cut.event, minutes: max(uncut - lost, shortest_allowed(day, cut.event)) }
}

// How long each event is, once these cuts are made.
fn minutes_after(day: LateDay, cuts: [Length]) -> List<Size> {
  require every cut in cuts { cut.event < day.minutes.size }

  claim never panics
  claim are_minutes_after(result, day, cuts)

  with_lengths(day.minutes, cuts)
}

// Cuts that are allowed change nothing that has already happened, even by moving other events.
pub proof fn cuts_leave_the_past_alone(day: LateDay, cuts: [Length], after: LateDay) {
  require after.adds_lengths(day, cuts)
  require every cut in cuts { may_cut(day, cut.event, cut.minutes) }

  claim if day.progress.now is some(now) {
    every id, time in day.quote.times { is_same_until(now.minute, after.quote.times[id], time) }
  }

  if day.progress.now is some(now) {
    past_is_kept(day, after.minutes, after.quote.times, now.minute, day.minutes.size)
  }
}

// Nor are they refused when they're given back, since the day still ends within the week.
pub proof fn cut_day_ends_within_week(day: LateDay, cuts: [Length], given: Progress) {
  require given.delays == day.progress.delays and given.lengths == day.progress.lengths + cuts
  require every cut in cuts { may_cut(day, cut.event, cut.minutes) }

  claim if event_minutes(day.plan, given.lengths) returns minutes
      and schedule_with(day.plan.events, minutes, given.delays) returns _ {
    not ends_after_week(day.plan, given)
  }

  if event_minutes(day.plan, given.lengths) returns minutes
      and schedule_with(day.plan.events, minutes, given.delays) returns times {
    prove every id, length in minutes { length <= day.minutes[id] }
    none_starts_later(
      day.plan.events, minutes, day.minutes, given.delays, times, day.quote.times, minutes.size,
    )
  }
}

// If a day is said to be beyond saving, it's impossible with any cuts that are allowed, even to
// events that were given a length.
pub proof fn no_cuts_would_save_it(day: LateDay, step: Step, cuts: [Length], after: LateDay) {
  require after.adds_lengths(day, cuts)
  require every cut in cuts { may_cut(day, cut.event, cut.minutes) }

  claim if advise_cuts(day, step) returns :cannot_be_saved { after.quote.outcome is :impossible(_) }

  prove every id, length in after.minutes { length == day.minutes[id] or may_cut(day, id, length) }

  if shortest_cutting_given(day) returns shortest {
    longer_stays_impossible(day, shortest, after.minutes)
  }
}

// If some cuts would make the day possible and keep the given lengths, the advice keeps them too.
pub proof fn given_lengths_are_cut_last(day: LateDay, step: Step, cuts: [Length], after: LateDay) {
  require after.adds_lengths(day, cuts) and after.quote.outcome is :possible(_)
  require every cut in cuts { may_cut(day, cut.event, cut.minutes) }
  require keeps_given_lengths(day, cuts)

  claim if advise_cuts(day, step) returns :cuts(listed, _) { keeps_given_lengths(day, listed) }

  prove every id, length in after.minutes { length == day.minutes[id] or may_cut(day, id, length) }

  if shortest_keeping_given(day) returns shortest {
    longer_stays_impossible(day, shortest, after.minutes)
    prove day.total_with(after.minutes) returns _
    prove if choose_shortest_day(day) returns chosen { chosen == shortest }
  }
}
