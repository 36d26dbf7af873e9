// Says how much longer each event of a late day can run for free.
//
// A bill can fall as an event grows, since spans join and blocks move. So every minute is priced,
// and a binary search would be wrong.

pub module

import ./late { LateDay, with_length }
import ./timeline { EventId }
import ./units { Minutes, Money }

// If `minutes` is the most that was tried, there may be more.
pub data Spare { event: EventId, minutes: Minutes }

// Lists each event that isn't over, by planned start and then by name. An impossible day has none.
pub fn time_to_spare(day: LateDay, up_to: Minutes) -> List<Spare> {
  :possible(bill) = day.quote.outcome else return []
  day.events_left()
    .map(event => Spare { event, minutes: free_minutes(day, event, bill.total, up_to) })
}

fn free_minutes(day: LateDay, event: EventId, total: Money, up_to: Minutes) -> Minutes {
  for free in 0..up_to {
    longer = with_length(day.minutes, event, day.minutes[event] + free + 1)
    if not day.costs_at_most(total, longer) { return free }
  }

  up_to
}
