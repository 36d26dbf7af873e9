// Why an event that's planned to end after the week couldn't end within it.

part of plan

// As `Draft.could_end_at`, for events that are linked by position.
spec fn could_end_at(events: [Event], ends: Map<Text, Int>) -> Bool {
  every event in events {
    ends.get(event.name) is some(end)
      and end - event.minutes >= event.earliest.minute
      and every link in event.after {
        link.event < events.size
          and ends.get(events[link.event].name) is some(before)
          and end - event.minutes >= before + link.gap
      }
  }
}

proof fn none_could_end_sooner(events: [Event], ends: Map<Text, Int>, times: [Span], count: Int) {
  require is_schedule(times, events, []) and could_end_at(events, ends)
  require 0 <= count <= events.size

  claim every id in 0..count {
    ends.get(events[id].name) is some(end) and end >= times[id].end
  }

  if count > 0 { none_could_end_sooner(events, ends, times, count - 1) }
}
