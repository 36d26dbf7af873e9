// A slow model of a late day, built on the one in model.tests. against_late_model.tests compares it
// with the library.

import ./contract { Contract }
import ./model { Day, day_of, duties_of, is_on_clock, model_day, settle }
import ./plan { Draft }
import ./units { Money }

// A wedding and what has happened to it. Each delay or length is an event's name and some minutes.
pub data Story { draft: Draft, delays: List<(Text, Int)>, lengths: List<(Text, Int)>, now: Int? }

pub fn Story.times(self) -> Map<Text, (Int, Int)> {
  planned = settle(@draft, [])
  held = @delays.map(((name, minutes)) => (name, planned[name].0 + minutes))
  settle(@draft, planned.map((name, time) => (name, time.0)) + held, @lengths)
}

// Each duty reaches back for as long as the vendor was to be on the clock before it.
fn Story.duties(self, contract: Contract, times: Map<Text, (Int, Int)>) -> List<(Int, Int)> {
  planned = duties_of(contract, settle(@draft, []))
  var duties = duties_of(contract, times)
  for at, (start, _) in planned {
    var call_time = start
    while is_on_clock(contract, planned, call_time - 1) { call_time -= 1 }
    duties[at].0 = call_time
  }

  duties
}

pub fn Story.day(self) -> Day {
  times = @times()
  day_of(@draft, times, contract => @duties(contract, times))
}

pub fn Story.is_too_late(self) -> Bool { @times().any((_, time) => time.1 > 7 * 24 * 60) }

pub fn Story.length_of(self, name: Str) -> Int {
  (start, end) = @times()[name]
  end - start
}

pub fn Story.with_length(self, name: Str, minutes: Int) -> Story {
  var changed = copy self
  changed.lengths.push((name, minutes))
  changed
}

pub fn Story.costs_at_most(self, limit: Money) -> Bool {
  @day().total() is some(total) and total <= limit
}

fn Story.events_left(self) -> List<Text> {
  planned = settle(@draft, [])
  left: List<Text> = @times()
    .filter_map((name, (_, end)) => if @now is some(now) and end <= now { none } else { name })
  left.sorted().sorted_by(name => planned[name].0)
}

// Each event's name, how many minutes it has to spare, and whether that's "at least".
pub fn Story.time_to_spare(self, up_to: Int, step: Int) -> List<(Text, Int, Bool)> {
  total = @day().total() else return []
  times = @times()
  @events_left().map(name => {
    minutes = times[name].1 - times[name].0
    var free = 0
    while free < up_to and @with_length(name, minutes + free + 1).costs_at_most(total) { free += 1 }
    var rounded = 0
    while rounded + step <= free { rounded += step }
    (name, rounded, free == up_to)
  })
}

// Cuts each named event as far as it may be. A cut moves other events, so this repeats until their
// ends have settled.
fn Story.at_shortest(self, names: [Text]) -> Story {
  var cut = copy self
  for _ in @draft.events {
    times = cut.times()
    cut.lengths = @lengths
    for event in @draft.events {
      var minutes: Int = event.shortest_minutes else continue
      if not names.has(event.name) { continue }
      while @now is some(now) and times[event.name].0 + minutes < now { minutes += 1 }
      if minutes < @length_of(event.name) { cut.lengths.push((event.name, minutes)) }
    }
  }

  cut
}

// The lengths to cut events to, and the total with them. It's none if no cuts can save the day.
pub fn Story.cuts(self, step: Int) -> (List<(Text, Int)>, Money)? {
  left = @events_left()
  not_given = left.filter(name => not @lengths.any(given => given.0 == name))
  @cuts_among(not_given, step) else @cuts_among(left, step)
}

fn Story.cuts_among(self, names: [Text], step: Int) -> (List<(Text, Int)>, Money)? {
  exact = try @exact_cuts(names)
  uncut = @times()
  shortest = @at_shortest(names).times()
  var rounded = copy exact.0
  for edit cut in rounded {
    (full, least) = (uncut[cut.0].1 - uncut[cut.0].0, shortest[cut.0].1 - shortest[cut.0].0)
    while (full - cut.1) % step != 0 and cut.1 > least { cut.1 -= 1 }
  }

  after = Story { ..self, lengths: @lengths + rounded }
  total = after.day().total() else panic("a shorter day is possible too")
  if total > exact.1 { exact } else { (rounded, total) }
}

fn Story.exact_cuts(self, names: [Text]) -> (List<(Text, Int)>, Money)? {
  planned = model_day(@draft, []).total() else panic("the plan is possible")
  goal = max(planned, try @at_shortest(names).day().total())
  decided = if @costs_at_most(goal) { copy self } else { @kept_long(names, goal) }
  cuts = names
    .map(name => (name, decided.length_of(name)))
    .filter(((name, minutes)) => minutes < @length_of(name))
  (cuts, decided.day().total() else panic("the goal is a possible day"))
}

// Goes back from the last named event, keeping each as long as it can be, until nothing changes.
fn Story.kept_long(self, names: [Text], goal: Money) -> Story {
  var decided = @at_shortest(names)
  loop {
    before = decided.times()
    for name in reverse names {
      var minutes = @length_of(name)
      while not decided.with_length(name, minutes).costs_at_most(goal) { minutes -= 1 }
      decided.lengths.push((name, minutes))
    }

    if decided.times() == before { return decided }
  }
}

// Whether `late` gives more than a refusal, or the answer of `slack`.
pub fn Story.has_late_day(self) -> Bool {
  not @is_too_late() and model_day(@draft, []).total() is not none
}
