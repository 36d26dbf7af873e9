// Why a day with no delay is the day that was planned.

part of quote

proof fn none_moves(plan: Plan, delays: [Delay], times: [Span], count: Int) {
  require is_schedule(times, plan.events, delays) and delays.all(delay => delay.minutes == 0)
  require 0 <= count <= plan.events.size

  claim every id in 0..count { times[id].start == plan.events[id].earliest.minute }

  if count > 0 { none_moves(plan, delays, times, count - 1) }
}
