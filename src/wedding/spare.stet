// Says how much longer each event of a late day can run for free.
//
// A bill can fall as an event grows, since spans join and blocks move. So every minute is priced,
// and a binary search would be wrong.

pub module

import ./late { LateDay, Length, with_length }
import ./timeline { EventId }
import ./units { Minutes, Money, Step }

pub data Spare {
  event: EventId,
  minutes: Minutes,   // Rounded down to a multiple of the step.
  is_at_least: Bool,  // Every minute that was tried is free, so there may be more.
}

// Whether an event can run `extra` minutes longer, with no higher total and no hard curfew passed.
pub spec fn can_run_longer(day: LateDay, event: EventId, extra: Minutes) -> Bool {
  event < day.minutes.size
    and day.quote.outcome is :possible(bill)
    and day.total_with(with_length(day.minutes, event, day.minutes[event] + extra)) is some(total)
    and total <= bill.total
}

// Lists each event that isn't over, by planned start and then by name. An impossible day has none.
pub fn time_to_spare(day: LateDay, up_to: Minutes, step: Step = 1) -> List<Spare> {
  claim if day.quote.outcome is :possible(_) {
    result.map(spare => spare.event) == day.events_left()
  } else {
    result.is_empty()
  }

  // Every minute of it is free, and one more step isn't.
  claim every spare in result {
    spare.minutes <= up_to
      and spare.minutes % step == 0
      and every extra in 1..=spare.minutes { can_run_longer(day, spare.event, extra) }
  }

  claim every spare in result {
    spare.minutes + step > up_to or any extra in spare.minutes + 1..=spare.minutes + step {
      not can_run_longer(day, spare.event, extra)
    }
  }

  claim every spare in result {
    spare.is_at_least == every extra in 1..=up_to { can_run_longer(day, spare.event, extra) }
  }

  :possible(bill) = day.quote.outcome else return []
  day.events_left().map(event => {
    free = free_minutes(day, event, bill.total, up_to)
    Spare { event, minutes: free - free % step, is_at_least: free == up_to }
  })
}

// Giving an event a longer length, within its time to spare, makes a day that's possible and costs
// no more.
pub proof fn spare_time_is_free(
  day: LateDay,
  up_to: Minutes,
  step: Step,
  at: Size,
  given: Length,
  longer: LateDay,
) {
  require longer.adds_lengths(day, [given])

  claim if time_to_spare(day, up_to, step) returns listed
      and listed.get(at) is some(spare)
      and spare.event == given.event
      and day.minutes[spare.event] < given.minutes <= day.minutes[spare.event] + spare.minutes {
    day.quote.outcome is :possible(before)
      and longer.quote.outcome is :possible(after)
      and after.total <= before.total
  }

  if given.event < day.minutes.size and day.minutes[given.event] < given.minutes {
    prove longer.minutes == with_length(day.minutes, given.event, given.minutes)
  }
}

// A step keeps the same events, makes no time to spare larger, and doesn't change which may have
// more.
pub proof fn step_adds_no_time_to_spare(day: LateDay, up_to: Minutes, step: Step) {
  claim if time_to_spare(day, up_to, 1) returns exact
      and time_to_spare(day, up_to, step) returns rounded {
    rounded.size == exact.size and every at, spare in rounded {
      spare.event == exact[at].event
        and spare.minutes <= exact[at].minutes < spare.minutes + step
        and spare.is_at_least == exact[at].is_at_least
    }
  }
}

fn free_minutes(day: LateDay, event: EventId, total: Money, up_to: Minutes) -> Minutes {
  proved require event < day.minutes.size
  proved require day.quote.outcome is :possible(bill) and bill.total == total

  claim result <= up_to and every extra in 1..=result { can_run_longer(day, event, extra) }
  claim result >= up_to or not can_run_longer(day, event, result + 1)

  for free in 0..up_to {
    longer = with_length(day.minutes, event, day.minutes[event] + free + 1)
    if not day.costs_at_most(total, longer) { return free }
  }

  up_to
}
