// Checks all that can be known of a draft without working out its times.

part of plan

// With the limits in units.stet, this keeps a bill within what Money can hold.
const max_contracts = 1000

pub spec fn Draft.has_event(self, name: Str) -> Bool {
  any event in @events { event.name == name }
}

pub spec fn Draft.can_start(self, event: DraftEvent) -> Bool {
  (event.at is not none or event.after.size > 0)
    and every link in event.after { @has_event(link.event) }
}

pub spec fn DraftEvent.has_lengths_in_order(self) -> Bool {
  if @shortest_minutes is some(shortest) { shortest <= @minutes } else { true }
}

pub spec fn Draft.can_book(self, contract: Contract) -> Bool {
  contract.events.size > 0 and every name in contract.events { @has_event(name) }
}

// Whether its names are distinct and known, its lengths agree, and nothing needed is left out.
// The limit is written out, so that a slip in `max_contracts` fails the proof.
pub spec fn Draft.is_well_formed(self) -> Bool {
  @events.all(event => @can_start(event) and event.has_lengths_in_order())
    and @contracts.all(contract => @can_book(contract))
    and @events.all_distinct(event => event.name)
    and @contracts.all_distinct(contract => contract.vendor)
    and @contracts.size <= 1000
}

fn check_draft(draft: Draft) {
  claim succeeds == draft.is_well_formed()

  var names = Set<Text>(), vendors = Set<Text>()
  for event in draft.events {
    if not names.add(event.name) { fail Problem.repeated_event(event.name) }
  }

  prove draft.events.all_distinct(event => event.name)
  prove every name in names { draft.has_event(name) }
  for at, event in draft.events {
    invariant every done in draft.events[..at] {
      draft.can_start(done) and done.has_lengths_in_order()
    }

    if event.at is none and event.after.is_empty() { fail Problem.no_start(event.name) }
    if event.shortest_minutes is some(shortest) and shortest > event.minutes {
      fail Problem.shortest_too_long(event.name)
    }

    for link in event.after {
      if not names.has(link.event) { fail Problem.unknown_event(link.event, event.name) }
    }
  }

  if draft.contracts.size > max_contracts { fail Problem.too_many_contracts }
  for at, contract in draft.contracts {
    invariant every done in draft.contracts[..at] {
      draft.can_book(done) and vendors.has(done.vendor)
    }

    invariant draft.contracts[..at].all_distinct(done => done.vendor)

    if not vendors.add(contract.vendor) { fail Problem.repeated_vendor(contract.vendor) }
    if contract.events.is_empty() { fail Problem.no_events(contract.vendor) }
    for name in contract.events {
      if not names.has(name) { fail Problem.unknown_event(name, contract.vendor) }
    }
  }
}
