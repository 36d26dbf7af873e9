// A wedding as its planner supplies it, and the checks that turn that into a Plan.

pub module

part proofs/plan

import graph
import json { Json }
import ./contract { Contract }
import ./timeline { Event, EventId, Link, is_in_link_order, is_schedule, schedule }
import ./units { Minutes, Money, NightTime, Span, Time, minutes_per_week }

// Events may be listed in any order, and are referred to by their exact names.
pub data Draft {
  events: List<DraftEvent>,
  contracts: List<Contract> = [],
  hard_curfew: NightTime? = none,  // Every event has to be over by this time.
  budget: Budget? = none,
}

pub Draft is Json

// An event starts as soon as those that it comes `after` allow, but not before `at`.
pub data DraftEvent {
  name: Text,
  minutes: Minutes,
  at: StartTime? = none,
  after: List<DraftLink> = [],
  shortest_minutes: Minutes? = none,  // What it may be cut to, if the day runs late.
}

pub data DraftLink { event: Text, gap_minutes: Minutes = 0 }
pub type Budget = Money where it >= 0
pub type StartTime = Time where 0 <= it.minute < minutes_per_week

// With the limits in units.stet, this keeps a bill within what Money can hold.
const max_contracts = 1000

pub type Problem =
  | repeated_event(Text)
  | repeated_vendor(Text)
  | unknown_event(name: Text, named_by: Text)
  | no_start(event: Text)
  | shortest_too_long(event: Text)
  | no_events(vendor: Text)
  | cycle(events: List<Text>)
  | too_late(event: Text)
  | too_many_contracts

pub Problem is Shown {
  fn text(self) -> Text {
    match self {
      :repeated_event(name) => "two events are named \"{name}\""
      :repeated_vendor(name) => "two contracts are with \"{name}\""
      :unknown_event(name, named_by) => "\"{named_by}\" refers to \"{name}\", which isn't an event"
      :no_start(event) => "\"{event}\" needs a time to start `at`, or an event to come `after`"
      :shortest_too_long(event) => "\"{event}\" has a `shortest_minutes` above its `minutes`"
      :no_events(vendor) => "the contract with \"{vendor}\" names no events"
      :cycle(events) => "these events wait for each other: {events.join(", ")}"
      :too_late(event) => "\"{event}\" ends more than a week after the wedding day begins"
      :too_many_contracts => "there are more than {max_contracts} contracts"
    }
  }
}

// A contract, and the events that it names.
pub data Booking { contract: Contract, events: List<EventId> }

// Each event's `earliest` is its planned start, so a delay is counted from there.
pub type Plan {
  pub readonly events: List<Event>,
  pub readonly bookings: List<Booking>,
  pub readonly hard_curfew: Time?,
  pub readonly budget: Budget?,
}
  where is_in_link_order(events),
    bookings.all(booking => booking.events.all(id => id < events.size))
  claim every event in @events { links_allow(event, event.earliest.minute, @events) }
  claim every event in @events { (event.shortest_minutes else 0) <= event.minutes }

// An unknown field is refused, since a misspelled term would otherwise drop out of the bill.
pub fn Plan.from_json(source: [u8]) -> Plan fails json.Error | Problem {
  Plan.of(json.decode_strict<Draft>(source))
}

pub spec fn is_named(events: [Event], id: Int, name: Str) -> Bool {
  0 <= id < events.size and events[id].name == name
}

// Whether one of `events` has the name, the lengths and the links that the planner wrote.
pub spec fn is_as_written(event: Event, written: DraftEvent, events: [Event]) -> Bool {
  event.name == written.name
    and event.minutes == written.minutes
    and event.shortest_minutes == written.shortest_minutes
    and event.after.size == written.after.size
    and every at, link in event.after {
      is_named(events, link.event, written.after[at].event)
        and link.gap == written.after[at].gap_minutes
    }
}

// Whether an event's links would let it start at `start`, if the others start as planned.
pub spec fn links_allow(event: Event, start: Int, events: [Event]) -> Bool {
  every link in event.after {
    events.get(link.event) is some(before)
      and start >= before.earliest.minute + before.minutes + link.gap
  }
}

// Whether an event is planned for the first minute that `not_before` and its links allow.
pub spec fn is_planned_from(event: Event, not_before: Int, events: [Event]) -> Bool {
  start = event.earliest.minute
  start >= not_before
    and links_allow(event, start, events)
    and (start == not_before or not links_allow(event, start - 1, events))
}

pub spec fn Draft.has_event(self, name: Str) -> Bool {
  any event in @events { event.name == name }
}

pub spec fn Draft.can_start(self, event: DraftEvent) -> Bool {
  (event.at is not none or event.after.size > 0)
    and every link in event.after { @has_event(link.event) }
}

pub spec fn DraftEvent.has_lengths_in_order(self) -> Bool {
  if @shortest_minutes is some(shortest) { shortest <= @minutes } else { true }
}

pub spec fn Draft.can_book(self, contract: Contract) -> Bool {
  contract.events.size > 0 and every name in contract.events { @has_event(name) }
}

// Whether its names are distinct and known, its lengths agree, and nothing needed is left out.
pub spec fn Draft.is_well_formed(self) -> Bool {
  @events.all(event => @can_start(event) and event.has_lengths_in_order())
    and @contracts.all(contract => @can_book(contract))
    and @events.all_distinct(event => event.name)
    and @contracts.all_distinct(contract => contract.vendor)
    and @contracts.size <= 1000
}

// Whether `ends` gives each event, by name, an end that its time, its length and its links allow.
pub spec fn Draft.could_end_at(self, ends: Map<Text, Int>) -> Bool {
  every event in @events {
    ends.get(event.name) is some(end)
      and end - event.minutes >= (event.at?.minute else 0)
      and every link in event.after {
        ends.get(link.event) is some(before) and end - event.minutes >= before + link.gap_minutes
      }
  }
}

pub fn Plan.of(draft: Draft) -> Plan fails Problem {
  claim if draft.is_well_formed() {
    succeeds or fails :cycle(_) or fails :too_late(_)
  } else {
    fails
  }

  // A plan ends within a week, and an event is only called too late if no timing could fit it in.
  claim if succeeds {
    every event in result.events { event.earliest.minute + event.minutes <= 7 * 24 * 60 }
  }

  claim if fails :too_late(name) {
    every ends: Map<Text, Int> {
      if draft.could_end_at(ends) { ends.get(name) is some(end) and end > 7 * 24 * 60 }
    }
  }

  claim if succeeds {
    result.hard_curfew == draft.hard_curfew and result.budget == draft.budget
  }

  // The plan has each of the draft's events once, and no others.
  claim if succeeds {
    result.events.size == draft.events.size and result.events.all_distinct(event => event.name)
  }

  claim if succeeds {
    every written in draft.events {
      any event in result.events {
        is_as_written(event, written, result.events)
          and is_planned_from(event, written.at?.minute else 0, result.events)
      }
    }
  }

  // Each contract keeps all of its terms, and is tied to just the events that it names.
  claim if succeeds {
    result.bookings.map(booking => booking.contract) == draft.contracts
  }

  claim if succeeds {
    every booking in result.bookings {
      booking.events.map(id => result.events[id].name) == booking.contract.events
    }
  }

  check_draft(draft)
  ordered = in_link_order(draft.events)
  ids = positions(ordered)
  events = ordered.map(event => Event {
    name: event.name,
    earliest: event.at else Time { minute: 0 },
    minutes: event.minutes,
    after: event.after.map(link => Link { event: ids[link.event], gap: link.gap_minutes }),
    shortest_minutes: event.shortest_minutes,
  })

  bookings = draft.contracts.map(contract => Booking {
    contract,
    events: contract.events.map(name => ids[name]),
  })

  planned = pinned_to_planned_starts(events)
  prove every id, written in ordered { is_as_written(planned[id], written, planned) }
  prove every id, written in ordered {
    is_planned_from(planned[id], written.at?.minute else 0, planned)
  }

  Plan { events: planned, bookings, hard_curfew: draft.hard_curfew, budget: draft.budget }
}

pub fn Plan.find_event(self, name: Str) -> EventId? {
  claim match result {
    some(id) => is_named(@events, id, name)
    none => every event in @events { event.name != name }
  }

  @events.find_where(event => event.name == name)
}

// Lists every event, in order of `key`. Those that tie stay in the plan's own order, which is the
// draft's, except that an event is brought forward if an earlier one waits for it.
pub fn Plan.events_by<K: Ordered>(self, key: fn(EventId) -> K) -> List<EventId> {
  var ids: List<EventId> = List.filled_by(@events.size, id => id)
  ids.sort_by(key)
  ids
}

pub fn Plan.is_over_budget(self, total: Money) -> Bool {
  @budget is some(budget) and total > budget
}

fn check_draft(draft: Draft) {
  claim succeeds == draft.is_well_formed()

  var names = Set<Text>(), vendors = Set<Text>()
  for event in draft.events {
    if not names.add(event.name) { fail Problem.repeated_event(event.name) }
  }

  prove draft.events.all_distinct(event => event.name)
  prove every name in names { draft.has_event(name) }
  for at, event in draft.events {
    invariant every done in draft.events[..at] {
      draft.can_start(done) and done.has_lengths_in_order()
    }

    if event.at is none and event.after.is_empty() { fail Problem.no_start(event.name) }
    if event.shortest_minutes is some(shortest) and shortest > event.minutes {
      fail Problem.shortest_too_long(event.name)
    }

    for link in event.after {
      if not names.has(link.event) { fail Problem.unknown_event(link.event, event.name) }
    }
  }

  if draft.contracts.size > max_contracts { fail Problem.too_many_contracts }
  for at, contract in draft.contracts {
    invariant every done in draft.contracts[..at] {
      draft.can_book(done) and vendors.has(done.vendor)
    }

    invariant draft.contracts[..at].all_distinct(done => done.vendor)

    if not vendors.add(contract.vendor) { fail Problem.repeated_vendor(contract.vendor) }
    if contract.events.is_empty() { fail Problem.no_events(contract.vendor) }
    for name in contract.events {
      if not names.has(name) { fail Problem.unknown_event(name, contract.vendor) }
    }
  }
}

fn positions(events: [DraftEvent]) -> Map<Text, EventId> {
  claim every name, id in result { id < events.size and events[id].name == name }

  var ids = Map<Text, EventId>()
  for id, event in events { ids[event.name] = id }
  ids
}

fn in_link_order(events: [DraftEvent]) -> List<DraftEvent> {
  proved require events.all_distinct(event => event.name)

  claim if succeeds {
    result.size == events.size and every event in events { result.has(event) }
  }

  claim if succeeds { result.all_distinct(event => event.name) }

  ids = positions(events)
  waits_for =
    graph.Graph.of(events, (edges, event) => for link in event.after { edges.add(ids[link.event]) })
  order = waits_for.reverse_toposort() catch cycle {
    fail Problem.cycle(cycle.nodes.map(id => events[id].name))
  }

  ordered = order.map(id => events[id])
  prove every id in 0..events.size { order.has(u32(id)) }
  prove every event in events { ordered.has(event) }

  // Every event is there, which leaves no room for one to be there twice.
  proof pigeonhole(events, event => event.name, ordered.map(event => event.name))
  ordered
}

fn pinned_to_planned_starts(take events: List<Event>) -> List<Event> {
  claim if succeeds { result.size == (old events).size }
  claim if succeeds {
    every id, event in old events {
      result[id] == Event { ..event, earliest: result[id].earliest }
        and is_planned_from(result[id], event.earliest.minute, result)
    }
  }

  claim if succeeds {
    every event in result { event.earliest.minute + event.minutes <= minutes_per_week }
  }

  claim if fails :too_late(name) {
    every ends: Map<Text, Int> {
      if could_end_at(old events, ends) { ends.get(name) is some(end) and end > minutes_per_week }
    }
  }

  times = schedule(events, [])
  prove every ends: Map<Text, Int> {
    if could_end_at(events, ends) {
      every id, event in events { ends.get(event.name) is some(end) and end >= times[id].end }
    }
  } by {
    none_could_end_sooner(events, ends, times, events.size)
  }

  for id, time in times {
    invariant events.size == times.size
    invariant every at, event in old events {
      events[at]
        == if at < id {
          Event { ..event, earliest: Time { minute: times[at].start } }
        } else {
          event
        }
    }

    if time.end > minutes_per_week { fail Problem.too_late(events[id].name) }
    events[id].earliest = Time { minute: time.start }
  }

  events
}
