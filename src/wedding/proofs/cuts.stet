// Why cuts leave the past alone, and why no others could save a day that the deepest don't.

part of cuts

// The cuts change nothing before `now` for the first `count` events.
proof fn past_is_kept(day: LateDay, minutes: [Size], times: [Span], now: Int, count: Int) {
  require is_schedule_with(times, day.plan.events, minutes, day.progress.delays)
  require every id, length in minutes {
    length == day.minutes[id]
      or (length < day.minutes[id] and day.quote.times[id].start + length >= now)
  }

  require 0 <= count <= minutes.size

  claim every id in 0..count { is_same_until(now, times[id], day.quote.times[id]) }

  // An event only moves if one that it follows ends sooner, and that one still ends at `now` or
  // later.
  if count > 0 { past_is_kept(day, minutes, times, now, count - 1) }
}

proof fn longer_stays_impossible(day: LateDay, shorter: [Size], longer: [Size]) {
  require shorter.size == day.minutes.size and longer.size == day.minutes.size
  require every id, length in shorter { length <= longer[id] }

  claim if day.total_with(shorter) returns none and day.total_with(longer) returns total {
    total is none
  }

  if late_quote(day.plan, day.progress.delays, shorter) returns early
      and late_quote(day.plan, day.progress.delays, longer) returns late {
    none_starts_later(
      day.plan.events, shorter, longer, day.progress.delays, early.times, late.times, shorter.size,
    )
    prove every id, time in early.times { time.end <= late.times[id].end }
  }
}

proof fn deeper_cuts_stay_possible(day: LateDay, deeper: [Length], cuts: [Length]) {
  require are_as_deep(deeper, cuts) and every cut in cuts { cut.event < day.minutes.size }

  claim if minutes_after(day, cuts) returns longer
      and minutes_after(day, deeper) returns shorter
      and day.total_with(longer) returns some(_)
      and day.total_with(shorter) returns total {
    total is not none
  }

  if minutes_after(day, cuts) returns longer and minutes_after(day, deeper) returns shorter {
    longer_stays_impossible(day, shorter, longer)
  }
}

proof fn given_back(day: LateDay, cuts: [Length]) {
  require every cut in cuts { cut.event < day.minutes.size }

  claim if minutes_after(day, cuts) returns minutes {
    every after: LateDay {
      if after.adds_lengths(day, cuts) { after.minutes == minutes }
    }
  }
}
