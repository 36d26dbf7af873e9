// Draws random late days, for the tests against the slow model.

import random
import ./contract { Contract, LateRate, Overtime }
import ./late_model { Story }
import ./model { NamedDelay, NamedLength }
import ./plan { Draft, DraftEvent }
import ./random_weddings { random_delays, random_draft }
import ./units { Time }

// An event may be given two lengths.
pub fn random_story(seed: u64) -> Story {
  var draft = random_draft(seed), rng = random.new(seed +% 1)
  for edit event in draft.events {
    if rng.below(5) > 0 { event.shortest_minutes = rng.below(event.minutes + 1) }
  }

  lengths = List.filled_by(rng.below(3), _ => NamedLength {
    event: draft.events[rng.below(draft.events.size)].name,
    minutes: rng.below(90),
  })

  now = if rng.below(3) == 0 { none } else { some(1200 + 5 * rng.below(50)) }
  Story { draft, delays: random_delays(seed, draft), lengths, now }
}

// A run of short events, with a late-night rate, release gaps and blocks on the same scale. So a
// shorter day is far likelier to cost more than in a `random_story`.
pub fn crowded_story(seed: u64) -> Story {
  var rng = random.new(seed), events = List<DraftEvent>()
  start = 23 * 60
  var end = start
  for number in 0..3 + rng.below(3) {
    minutes = 4 + rng.below(7)
    at = Time { minute: end + rng.below(8) }
    events.push(DraftEvent { name: "e{number}", at, minutes, shortest_minutes: rng.below(minutes) })
    end = at.minute + minutes
  }

  names: List<Text> = events.map(event => event.name)
  late = names[rng.below(names.size)]
  shuttle = Contract {
    vendor: "shuttle",
    events: names,
    base_price: 0,
    included_minutes: rng.below(20),
    release_gap_minutes: 1 + rng.below(6),
    overtime: Overtime {
      block_minutes: 5 + rng.below(16),
      block_price: 100,
      late_night: [
        LateRate { from: Time { minute: start + rng.below(end - start) }, block_price: 300 },
      ],
    },
  }

  band = Contract {
    vendor: "band",
    events: [late],
    base_price: 0,
    included_minutes: 10,
    overtime: Overtime { block_minutes: 30, block_price: 500 },
  }

  Story {
    draft: Draft { events, contracts: [shuttle, band], hard_curfew: Time { minute: end + 3 } },
    delays: [NamedDelay { event: late, minutes: 1 + rng.below(8) }],
    lengths: List.filled_by(rng.below(2), _ => NamedLength {
      event: names[names.size - 1],
      minutes: rng.below(20),
    }),
    now: start + rng.below(10),
  }
}
