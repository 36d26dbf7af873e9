// Why the first impossible delay is the last one that has to be tried.

part of outlook

proof fn stays_impossible(plan: Plan, event: EventId, shorter: Minutes, longer: Minutes) {
  require event < plan.events.size and shorter <= longer
  require bill_after(plan, event, shorter) is none

  claim bill_after(plan, event, longer) is none

  first = Delay { event, minutes: shorter }
  second = Delay { event, minutes: longer }
  if quote(plan, [first]) returns early and quote(plan, [second]) returns late {
    none_ends_earlier(plan.events, first, second, early.times, late.times, plan.events.size)
  }
}

// A longer delay brings none of the first `count` events forward.
proof fn none_ends_earlier(
  events: [Event],
  shorter: Delay,
  longer: Delay,
  early: [Span],
  late: [Span],
  count: Int,
) {
  require shorter.event == longer.event and shorter.minutes <= longer.minutes
  require is_schedule(early, events, [shorter]) and is_schedule(late, events, [longer])
  require 0 <= count <= events.size

  claim every id in 0..count { early[id].end <= late[id].end }

  if count > 0 {
    last = count - 1
    none_ends_earlier(events, shorter, longer, early, late, last)

    // The shorter delay allows the later start too, and an event starts as soon as it may.
    prove may_start(events[last], last, [shorter], early[..last], late[last].start)
  }
}
