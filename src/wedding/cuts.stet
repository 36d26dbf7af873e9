// Says which events to shorten, to get a late day back to the plan's total.
//
// A shorter day isn't always cheaper, since spans part and blocks move. So every length is priced,
// and a binary search would be wrong.

pub module

import ./late { LateDay, Length, with_length }
import ./timeline { EventId }
import ./units { Money }

pub type Advice =
  | no_cuts
  | cuts(lengths: List<Length>, total: Money)  // By planned start, and then by name.
  | cannot_be_saved                            // No cuts can make the day possible.

// The cuts may not be the cheapest, or the fewest minutes.
pub fn advise_cuts(day: LateDay) -> Advice {
  shortest = List.filled_by(day.minutes.size, event => shortest_length(day, event))
  shortest_total = day.total_with(shortest) else return :cannot_be_saved
  goal = max(day.planned_total, shortest_total)
  if day.costs_at_most(goal, day.minutes) { return :no_cuts }

  left = day.events_left()
  kept = keep_later_events_long(day, goal, left, shortest)
  total = day.total_with(kept) else panic("each length was kept only if the goal was still met")
  lengths = left
    .filter(event => kept[event] < day.minutes[event])
    .map(event => Length { event, minutes: kept[event] })
  :cuts(lengths, total)
}

// Other cuts don't change this. They only move an event whose start is still to come, and never to
// before now.
fn shortest_length(day: LateDay, event: EventId) -> Size {
  was_given = day.progress.lengths.any(length => length.event == event)
  if was_given or day.is_over(event) { return day.minutes[event] }
  shortest = day.plan.events[event].shortest_minutes else return day.minutes[event]
  start = day.quote.times[event].start
  if day.progress.now is some(now) and now.minute > start + shortest {
    now.minute - start
  } else {
    shortest
  }
}

// Starts from the shortest `minutes`, and gives back what it can to each event, from the last.
fn keep_later_events_long(
  day: LateDay,
  goal: Money,
  events: [EventId],
  take minutes: List<Size>,
) -> List<Size> {
  for event in reverse events { minutes[event] = longest_within(day, goal, event, minutes) }
  minutes
}

// The longest that one event can be with the goal still met, if the others keep their `minutes`.
fn longest_within(day: LateDay, goal: Money, event: EventId, minutes: [Size]) -> Size {
  for length in reverse minutes[event] + 1..day.minutes[event] + 1 {
    if day.costs_at_most(goal, with_length(minutes, event, length)) { return length }
  }

  minutes[event]
}
