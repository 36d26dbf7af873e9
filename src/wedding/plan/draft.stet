// A wedding as its planner supplies it.

part of plan

// Events may be listed in any order, and are referred to by their exact names.
pub data Draft {
  events: List<DraftEvent>,
  contracts: List<Contract> = [],
  hard_curfew: NightTime? = none,  // Every event has to be over by this time.
  budget: Budget? = none,
}

pub Draft is Json

// An event starts as soon as those that it comes `after` allow, but not before `at`.
pub data DraftEvent {
  name: Text,
  minutes: Minutes,
  at: StartTime? = none,
  after: List<DraftLink> = [],
  shortest_minutes: Minutes? = none,  // What it may be cut to, if the day runs late.
}

pub data DraftLink { event: Text, gap_minutes: Minutes = 0 }
pub type Budget = Money where it >= 0
pub type StartTime = Time where 0 <= it.minute < minutes_per_week
