// Turns a draft into a Plan, by putting its events in order and working out when they start.

part of plan

// Whether one of `events` has the name, the lengths and the links that the planner wrote.
pub spec fn is_as_written(event: Event, written: DraftEvent, events: [Event]) -> Bool {
  event.name == written.name
    and event.minutes == written.minutes
    and event.shortest_minutes == written.shortest_minutes
    and event.after.size == written.after.size
    and every at, link in event.after {
      is_named(events, link.event, written.after[at].event)
        and link.gap == written.after[at].gap_minutes
    }
}

// Whether an event is planned for the first minute that `not_before` and its links allow.
pub spec fn is_planned_from(event: Event, not_before: Int, events: [Event]) -> Bool {
  start = event.earliest.minute
  start >= not_before
    and links_allow(event, start, events)
    and (start == not_before or not links_allow(event, start - 1, events))
}

// Whether `ends` gives each event, by name, an end that its time, its length and its links allow.
pub spec fn Draft.could_end_at(self, ends: Map<Text, Int>) -> Bool {
  every event in @events {
    ends.get(event.name) is some(end)
      and end - event.minutes >= (event.at?.minute else 0)
      and every link in event.after {
        ends.get(link.event) is some(before) and end - event.minutes >= before + link.gap_minutes
      }
  }
}

pub fn Plan.of(draft: Draft) -> Plan fails Problem {
  claim if draft.is_well_formed() {
    succeeds or fails :cycle(_) or fails :too_late(_)
  } else {
    fails
  }

  // A plan ends within a week, and an event is only called too late if no timing could fit it in.
  claim if succeeds {
    every event in result.events { event.earliest.minute + event.minutes <= minutes_per_week }
  }

  claim if fails :too_late(name) {
    every ends: Map<Text, Int> {
      if draft.could_end_at(ends) { ends.get(name) is some(end) and end > minutes_per_week }
    }
  }

  claim if succeeds {
    result.hard_curfew == draft.hard_curfew and result.budget == draft.budget
  }

  // The plan has each of the draft's events once, and no others.
  claim if succeeds {
    result.events.size == draft.events.size and result.events.all_distinct(event => event.name)
  }

  claim if succeeds {
    every written in draft.events {
      any event in result.events {
        is_as_written(event, written, result.events)
          and is_planned_from(event, written.at?.minute else 0, result.events)
      }
    }
  }

  // Each contract keeps all of its terms, and is tied to just the events that it names.
  claim if succeeds {
    result.bookings.map(booking => booking.contract) == draft.contracts
  }

  claim if succeeds {
    every booking in result.bookings {
      booking.events.map(id => result.events[id].name) == booking.contract.events
    }
  }

  check_draft(draft)
  ordered = in_link_order(draft.events)
  ids = positions(ordered)
  events = ordered.map(event => Event {
    name: event.name,
    earliest: event.at else Time { minute: 0 },
    minutes: event.minutes,
    after: event.after.map(link => Link { event: ids[link.event], gap: link.gap_minutes }),
    shortest_minutes: event.shortest_minutes,
  })

  bookings = draft.contracts.map(contract => Booking {
    contract,
    events: contract.events.map(name => ids[name]),
  })

  planned = pinned_to_planned_starts(events)
  prove every id, written in ordered { is_as_written(planned[id], written, planned) }
  prove every id, written in ordered {
    is_planned_from(planned[id], written.at?.minute else 0, planned)
  }

  Plan { events: planned, bookings, hard_curfew: draft.hard_curfew, budget: draft.budget }
}

fn positions(events: [DraftEvent]) -> Map<Text, EventId> {
  claim every name, id in result { id < events.size and events[id].name == name }

  var ids = Map<Text, EventId>()
  for id, event in events { ids[event.name] = id }
  ids
}

fn in_link_order(events: [DraftEvent]) -> List<DraftEvent> {
  proved require events.all_distinct(event => event.name)

  claim if succeeds {
    result.size == events.size and every event in events { result.has(event) }
  }

  claim if succeeds { result.all_distinct(event => event.name) }

  ids = positions(events)
  waits_for =
    graph.Graph.of(events, (edges, event) => for link in event.after { edges.add(ids[link.event]) })
  order = waits_for.reverse_toposort() catch cycle {
    fail Problem.cycle(cycle.nodes.map(id => events[id].name))
  }

  ordered = order.map(id => events[id])
  prove every id in 0..events.size { order.has(u32(id)) }
  prove every event in events { ordered.has(event) }

  // Every event is there, which leaves no room for one to be there twice.
  proof pigeonhole(events, event => event.name, ordered.map(event => event.name))
  ordered
}

fn pinned_to_planned_starts(take events: List<Event>) -> List<Event> {
  claim if succeeds { result.size == (old events).size }
  claim if succeeds {
    every id, event in old events {
      result[id] == Event { ..event, earliest: result[id].earliest }
        and is_planned_from(result[id], event.earliest.minute, result)
    }
  }

  claim if succeeds {
    every event in result { event.earliest.minute + event.minutes <= minutes_per_week }
  }

  claim if fails :too_late(name) {
    every ends: Map<Text, Int> {
      if could_end_at(old events, ends) { ends.get(name) is some(end) and end > minutes_per_week }
    }
  }

  times = schedule(events, [])
  prove every ends: Map<Text, Int> {
    if could_end_at(events, ends) {
      every id, event in events { ends.get(event.name) is some(end) and end >= times[id].end }
    }
  } by {
    none_could_end_sooner(events, ends, times, events.size)
  }

  for id, time in times {
    invariant events.size == times.size
    invariant every at, event in old events {
      events[at]
        == if at < id {
          Event { ..event, earliest: Time { minute: times[at].start } }
        } else {
          event
        }
    }

    if time.end > minutes_per_week { fail Problem.too_late(events[id].name) }
    events[id].earliest = Time { minute: time.start }
  }

  events
}
