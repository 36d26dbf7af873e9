// A wedding that has been checked, and has a planned start for each event.
//
// The parts in plan/ hold the `Draft` that a planner supplies, the `Problem` with which it may be
// refused, its checks, and `Plan.of`.

pub module

part plan/draft, plan/problem, plan/checks, plan/making, proofs/plan

import graph
import json { Json }
import ./contract { Contract }
import ./timeline { Event, EventId, Link, is_in_link_order, is_schedule, schedule }
import ./units { Minutes, Money, NightTime, Span, Time, minutes_per_week }

// A contract, and the events that it names.
pub data Booking { contract: Contract, events: List<EventId> }

// Each event's `earliest` is its planned start, so a delay is counted from there.
pub type Plan {
  pub readonly events: List<Event>,
  pub readonly bookings: List<Booking>,
  pub readonly hard_curfew: Time?,
  pub readonly budget: Budget?,
}
  where is_in_link_order(events),
    bookings.all(booking => booking.events.all(id => id < events.size))
  claim every event in @events { links_allow(event, event.earliest.minute, @events) }
  claim every event in @events { (event.shortest_minutes else 0) <= event.minutes }

// An unknown field is refused, since a misspelled term would otherwise drop out of the bill.
pub fn Plan.from_json(source: [u8]) -> Plan fails json.Error | Problem {
  Plan.of(json.decode_strict<Draft>(source))
}

pub spec fn is_named(events: [Event], id: Int, name: Str) -> Bool {
  0 <= id < events.size and events[id].name == name
}

// Whether an event's links would let it start at `start`, if the others start as planned.
pub spec fn links_allow(event: Event, start: Int, events: [Event]) -> Bool {
  every link in event.after {
    events.get(link.event) is some(before)
      and start >= before.earliest.minute + before.minutes + link.gap
  }
}

pub fn Plan.find_event(self, name: Str) -> EventId? {
  claim match result {
    some(id) => is_named(@events, id, name)
    none => every event in @events { event.name != name }
  }

  @events.find_where(event => event.name == name)
}

// Lists every event, in order of `key`. Those that tie stay in the plan's own order, which is the
// draft's, except that an event is brought forward if an earlier one waits for it.
pub fn Plan.events_by<K: Ordered>(self, key: fn(EventId) -> K) -> List<EventId> {
  @some_events_by(key, only: _ => true)
}

// As `events_by`, but spends no time on sorting the events that aren't wanted.
internal fn Plan.some_events_by<K: Ordered>(
  self,
  key: fn(EventId) -> K,
  only: fn(EventId) -> Bool,
) -> List<EventId> {
  var ids: List<EventId> = List.filled_by(@events.size, id => id)
  ids.retain(only)
  ids.sort_by(key)
  ids
}

pub fn Plan.is_over_budget(self, total: Money) -> Bool {
  @budget is some(budget) and total > budget
}
