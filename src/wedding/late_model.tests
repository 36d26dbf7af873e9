// A slow model of a late day, built on the one in model.tests. against_late_model.tests compares it
// with the library.

import ./contract { Contract }
import ./model {
  Day, Hold, NamedDelay, NamedLength, Period, day_of, duties_of, holds_for, is_on_clock, model_day,
  settle,
}
import ./plan { Draft }
import ./units { Money }

// A wedding and what has happened to it.
pub data Story { draft: Draft, delays: List<NamedDelay>, lengths: List<NamedLength>, now: Int? }

pub data NamedSpare { event: Text, minutes: Int, is_at_least: Bool }

// The lengths to cut events to, if any, and the total with them.
pub data Cuts { lengths: List<NamedLength>, total: Money }

// No event starts before its planned start.
pub fn Story.times(self) -> Map<Text, Period> {
  planned = settle(@draft, [])
  planned_starts = planned.map((event, time) => Hold { event, until: time.start })
  settle(@draft, planned_starts + holds_for(@delays, planned), @lengths)
}

// Each duty reaches back for as long as the vendor was to be on the clock before it.
fn Story.duties(self, contract: Contract, times: Map<Text, Period>) -> List<Period> {
  planned = duties_of(contract, settle(@draft, []))
  var duties = duties_of(contract, times)
  for at, duty in planned {
    var call_time = duty.start
    while is_on_clock(contract, planned, call_time - 1) { call_time -= 1 }
    duties[at].start = call_time
  }

  duties
}

pub fn Story.day(self) -> Day {
  times = @times()
  day_of(@draft, times, contract => @duties(contract, times))
}

pub fn Story.is_too_late(self) -> Bool { @times().any((_, time) => time.end > 7 * 24 * 60) }

pub fn Story.length_of(self, name: Str) -> Int { @times()[name].minutes() }

pub fn Story.with_length(self, name: Str, minutes: Int) -> Story {
  var changed = copy self
  changed.lengths.push(NamedLength { event: name, minutes })
  changed
}

pub fn Story.costs_at_most(self, limit: Money) -> Bool {
  @day().total() is some(total) and total <= limit
}

fn Story.events_left(self) -> List<Text> {
  planned = settle(@draft, [])
  left: List<Text> = @times()
    .filter_map((name, time) => if @now is some(now) and time.end <= now { none } else { name })
  left.sorted().sorted_by(name => planned[name].start)
}

pub fn Story.time_to_spare(self, up_to: Int, step: Int) -> List<NamedSpare> {
  total = @day().total() else return []
  times = @times()
  @events_left().map(name => {
    minutes = times[name].minutes()
    var free = 0
    while free < up_to and @with_length(name, minutes + free + 1).costs_at_most(total) { free += 1 }
    var rounded = 0
    while rounded + step <= free { rounded += step }
    NamedSpare { event: name, minutes: rounded, is_at_least: free == up_to }
  })
}

// Cuts each named event as far as it may be. A cut moves other events, so this repeats until their
// ends have settled.
fn Story.at_shortest(self, names: [Text]) -> Story {
  var cut = copy self
  for _ in @draft.events {
    times = cut.times()
    cut.lengths = @lengths
    for event in @draft.events {
      var minutes: Int = event.shortest_minutes else continue
      if not names.has(event.name) { continue }
      while @now is some(now) and times[event.name].start + minutes < now { minutes += 1 }
      if minutes < @length_of(event.name) {
        cut.lengths.push(NamedLength { event: event.name, minutes })
      }
    }
  }

  cut
}

// Returns none if no cuts can save the day.
pub fn Story.cuts(self, step: Int) -> Cuts? {
  left = @events_left()
  not_given = left.filter(name => not @lengths.any(given => given.event == name))
  @cuts_among(not_given, step) else @cuts_among(left, step)
}

fn Story.cuts_among(self, names: [Text], step: Int) -> Cuts? {
  exact = try @exact_cuts(names)
  uncut = @times()
  shortest = @at_shortest(names).times()
  var rounded = copy exact.lengths
  for edit cut in rounded {
    (full, least) = (uncut[cut.event].minutes(), shortest[cut.event].minutes())
    while (full - cut.minutes) % step != 0 and cut.minutes > least { cut.minutes -= 1 }
  }

  after = Story { ..self, lengths: @lengths + rounded }
  total = after.day().total() else panic("a shorter day is possible too")
  if total > exact.total { exact } else { Cuts { lengths: rounded, total } }
}

fn Story.exact_cuts(self, names: [Text]) -> Cuts? {
  planned = model_day(@draft, []).total() else panic("the plan is possible")
  goal = max(planned, try @at_shortest(names).day().total())
  decided = if @costs_at_most(goal) { copy self } else { @kept_long(names, goal) }
  lengths = names
    .map(event => NamedLength { event, minutes: decided.length_of(event) })
    .filter(cut => cut.minutes < @length_of(cut.event))
  Cuts { lengths, total: decided.day().total() else panic("the goal is a possible day") }
}

// Goes back from the last named event, keeping each as long as it can be, until nothing changes.
fn Story.kept_long(self, names: [Text], goal: Money) -> Story {
  var decided = @at_shortest(names)
  loop {
    before = decided.times()
    for name in reverse names {
      var minutes = @length_of(name)
      while not decided.with_length(name, minutes).costs_at_most(goal) { minutes -= 1 }
      decided.lengths.push(NamedLength { event: name, minutes })
    }

    if decided.times() == before { return decided }
  }
}

// Whether `late` gives more than a refusal, or the answer of `slack`.
pub fn Story.has_late_day(self) -> Bool {
  not @is_too_late() and model_day(@draft, []).total() is not none
}
