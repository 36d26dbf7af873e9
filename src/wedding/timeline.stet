// Works out when linked events happen, and how a delay spreads through them.

pub module

import ./units { Minutes, Span, Time }

// An event's position in the list of events.
pub type EventId = Size

pub data Event {
  name: Text,
  earliest: Time,
  minutes: Minutes,
  after: List<Link> = [],
  shortest_minutes: Minutes? = none,
}

// An event that has to be over `gap` minutes before another one starts.
pub data Link { event: EventId, gap: Minutes = 0 }

// Holds an event back until some minutes after its earliest start.
pub data Delay { event: EventId, minutes: Minutes }

// Whether each event comes later in the list than the ones that it follows.
pub fn is_in_link_order(events: [Event]) -> Bool {
  every id, event in events { event.after.all(link => link.event < id) }
}

// Whether an event could start at `start`, given when the events before it happen.
pub spec fn may_start(event: Event, id: Int, delays: [Delay], times: [Span], start: Int) -> Bool {
  start >= event.earliest.minute
    and every delay in delays {
      delay.event != id or start >= event.earliest.minute + delay.minutes
    }
    and every link in event.after {
      link.event < times.size and start >= times[link.event].end + link.gap
    }
}

// Whether each event keeps its length, and starts as soon as it may.
pub spec fn is_schedule(times: [Span], events: [Event], delays: [Delay]) -> Bool {
  times.size == events.size and every id, event in events {
    times[id].end == times[id].start + event.minutes
      and may_start(event, id, delays, times[..id], times[id].start)
      and not may_start(event, id, delays, times[..id], times[id].start - 1)
  }
}

// As `is_schedule`, for events that last for these `minutes` in place of their own.
pub spec fn is_schedule_with(
  times: [Span],
  events: [Event],
  minutes: [Size],
  delays: [Delay],
) -> Bool {
  times.size == events.size and minutes.size == events.size and every id, event in events {
    times[id].end == times[id].start + minutes[id]
      and may_start(event, id, delays, times[..id], times[id].start)
      and not may_start(event, id, delays, times[..id], times[id].start - 1)
  }
}

// Returns when each event happens.
pub fn schedule(events: [Event], delays: [Delay]) -> List<Span> {
  require is_in_link_order(events)

  claim is_schedule(result, events, delays)

  var times = List<Span>()
  for id, event in events {
    start = first_start(event, id, delays, times)
    times.push(Span { start, end: start + event.minutes })
  }

  times
}

// Returns when each event happens, if they last for these `minutes` in place of their own.
// `schedule` doesn't call this, since making the list for every delay slows an outlook down.
internal fn schedule_with(events: [Event], minutes: [Size], delays: [Delay]) -> List<Span> {
  require minutes.size == events.size

  claim is_schedule_with(result, events, minutes, delays)

  var times = List<Span>()
  for id, event in events {
    start = first_start(event, id, delays, times)
    times.push(Span { start, end: start + minutes[id] })
  }

  times
}

fn first_start(event: Event, id: EventId, delays: [Delay], times: [Span]) -> Int {
  claim may_start(event, id, delays, times, result)
  claim not may_start(event, id, delays, times, result - 1)

  var start = event.earliest.minute
  for delay in delays {
    if delay.event == id { start = max(start, event.earliest.minute + delay.minutes) }
  }

  for link in event.after { start = max(start, times[link.event].end + link.gap) }
  start
}

// Shorter lengths put none of the first `count` events back.
internal proof fn none_starts_later(
  events: [Event],
  shorter: [Size],
  longer: [Size],
  delays: [Delay],
  early: [Span],
  late: [Span],
  count: Int,
) {
  require is_schedule_with(early, events, shorter, delays)
    and is_schedule_with(late, events, longer, delays)
  require every id, minutes in shorter { minutes <= longer[id] }
  require 0 <= count <= events.size

  claim every id in 0..count { early[id].start <= late[id].start }

  if count > 0 {
    none_starts_later(events, shorter, longer, delays, early, late, count - 1)
  }
}
