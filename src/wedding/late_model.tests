// Compares a late day with the slow model in model.tests, on random weddings.

import random
import ./against_model { by_name, expect_same_day, id_of }
import ./contract { Contract, LateRate, Overtime }
import ./cuts { advise_cuts }
import ./late { LateDay, Length, Progress }
import ./model { Day, day_of, duties_of, is_on_clock, model_day, settle }
import ./outlook { Impossible }
import ./plan { Draft, DraftEvent, Plan, Problem }
import ./random_weddings { random_delays, random_draft }
import ./spare { time_to_spare }
import ./timeline { Delay }
import ./units { Money, Step, Time }

// A wedding and what has happened to it. Each delay or length is an event's name and some minutes.
pub data Story { draft: Draft, delays: List<(Text, Int)>, lengths: List<(Text, Int)>, now: Int? }

fn Story.times(self) -> Map<Text, (Int, Int)> {
  planned = settle(@draft, [])
  held = @delays.map(((name, minutes)) => (name, planned[name].0 + minutes))
  settle(@draft, planned.map((name, time) => (name, time.0)) + held, @lengths)
}

// Each duty reaches back for as long as the vendor was to be on the clock before it.
fn Story.duties(self, contract: Contract, times: Map<Text, (Int, Int)>) -> List<(Int, Int)> {
  planned = duties_of(contract, settle(@draft, []))
  var duties = duties_of(contract, times)
  for at, (start, _) in planned {
    var call_time = start
    while is_on_clock(contract, planned, call_time - 1) { call_time -= 1 }
    duties[at].0 = call_time
  }

  duties
}

pub fn Story.day(self) -> Day {
  times = @times()
  day_of(@draft, times, contract => @duties(contract, times))
}

pub fn Story.is_too_late(self) -> Bool { @times().any((_, time) => time.1 > 7 * 24 * 60) }

pub fn Story.length_of(self, name: Str) -> Int {
  (start, end) = @times()[name]
  end - start
}

pub fn Story.with_length(self, name: Str, minutes: Int) -> Story {
  var changed = copy self
  changed.lengths.push((name, minutes))
  changed
}

pub fn Story.costs_at_most(self, limit: Money) -> Bool {
  @day().total() is some(total) and total <= limit
}

fn Story.events_left(self) -> List<Text> {
  planned = settle(@draft, [])
  left: List<Text> = @times()
    .filter_map((name, (_, end)) => if @now is some(now) and end <= now { none } else { name })
  left.sorted().sorted_by(name => planned[name].0)
}

// Each event's name, how many minutes it has to spare, and whether that's "at least".
pub fn Story.time_to_spare(self, up_to: Int, step: Int) -> List<(Text, Int, Bool)> {
  total = @day().total() else return []
  times = @times()
  @events_left().map(name => {
    minutes = times[name].1 - times[name].0
    var free = 0
    while free < up_to and @with_length(name, minutes + free + 1).costs_at_most(total) { free += 1 }
    var rounded = 0
    while rounded + step <= free { rounded += step }
    (name, rounded, free == up_to)
  })
}

// Cuts each named event as far as it may be. A cut moves other events, so this repeats until their
// ends have settled.
fn Story.at_shortest(self, names: [Text]) -> Story {
  var cut = copy self
  for _ in @draft.events {
    times = cut.times()
    cut.lengths = @lengths
    for event in @draft.events {
      var minutes: Int = event.shortest_minutes else continue
      if not names.has(event.name) { continue }
      while @now is some(now) and times[event.name].0 + minutes < now { minutes += 1 }
      if minutes < @length_of(event.name) { cut.lengths.push((event.name, minutes)) }
    }
  }

  cut
}

// The lengths to cut events to, and the total with them. It's none if no cuts can save the day.
pub fn Story.cuts(self, step: Int) -> (List<(Text, Int)>, Money)? {
  left = @events_left()
  not_given = left.filter(name => not @lengths.any(given => given.0 == name))
  @cuts_among(not_given, step) else @cuts_among(left, step)
}

fn Story.cuts_among(self, names: [Text], step: Int) -> (List<(Text, Int)>, Money)? {
  exact = try @exact_cuts(names)
  uncut = @times()
  shortest = @at_shortest(names).times()
  var rounded = copy exact.0
  for edit cut in rounded {
    (full, least) = (uncut[cut.0].1 - uncut[cut.0].0, shortest[cut.0].1 - shortest[cut.0].0)
    while (full - cut.1) % step != 0 and cut.1 > least { cut.1 -= 1 }
  }

  after = Story { ..self, lengths: @lengths + rounded }
  total = after.day().total() else panic("a shorter day is possible too")
  if total > exact.1 { exact } else { (rounded, total) }
}

fn Story.exact_cuts(self, names: [Text]) -> (List<(Text, Int)>, Money)? {
  planned = model_day(@draft, []).total() else panic("the plan is possible")
  goal = max(planned, try @at_shortest(names).day().total())
  decided = if @costs_at_most(goal) { copy self } else { @kept_long(names, goal) }
  cuts = names
    .map(name => (name, decided.length_of(name)))
    .filter(((name, minutes)) => minutes < @length_of(name))
  (cuts, decided.day().total() else panic("the goal is a possible day"))
}

// Goes back from the last named event, keeping each as long as it can be, until nothing changes.
fn Story.kept_long(self, names: [Text], goal: Money) -> Story {
  var decided = @at_shortest(names)
  loop {
    before = decided.times()
    for name in reverse names {
      var minutes = @length_of(name)
      while not decided.with_length(name, minutes).costs_at_most(goal) { minutes -= 1 }
      decided.lengths.push((name, minutes))
    }

    if decided.times() == before { return decided }
  }
}

// Whether `late` gives more than a refusal, or the answer of `slack`.
pub fn Story.has_late_day(self) -> Bool {
  not @is_too_late() and model_day(@draft, []).total() is not none
}

// An event may be given two lengths.
pub fn random_story(seed: u64) -> Story {
  var draft = random_draft(seed), rng = random.new(seed +% 1)
  for edit event in draft.events {
    if rng.below(5) > 0 { event.shortest_minutes = rng.below(event.minutes + 1) }
  }

  lengths = List.filled_by(
    rng.below(3),
    _ => (draft.events[rng.below(draft.events.size)].name, rng.below(90)),
  )

  now = if rng.below(3) == 0 { none } else { some(1200 + 5 * rng.below(50)) }
  Story { draft, delays: random_delays(seed, draft), lengths, now }
}

// A run of short events, with a late-night rate, release gaps and blocks on the same scale. So a
// shorter day is far likelier to cost more than in a `random_story`.
fn crowded_story(seed: u64) -> Story {
  var rng = random.new(seed), events = List<DraftEvent>()
  start = 23 * 60
  var end = start
  for number in 0..3 + rng.below(3) {
    minutes = 4 + rng.below(7)
    at = Time { minute: end + rng.below(8) }
    events.push(DraftEvent { name: "e{number}", at, minutes, shortest_minutes: rng.below(minutes) })
    end = at.minute + minutes
  }

  names: List<Text> = events.map(event => event.name)
  late = names[rng.below(names.size)]
  shuttle = Contract {
    vendor: "shuttle",
    events: names,
    base_price: 0,
    included_minutes: rng.below(20),
    release_gap_minutes: 1 + rng.below(6),
    overtime: Overtime {
      block_minutes: 5 + rng.below(16),
      block_price: 100,
      late_night: [
        LateRate { from: Time { minute: start + rng.below(end - start) }, block_price: 300 },
      ],
    },
  }

  band = Contract {
    vendor: "band",
    events: [late],
    base_price: 0,
    included_minutes: 10,
    overtime: Overtime { block_minutes: 30, block_price: 500 },
  }

  Story {
    draft: Draft { events, contracts: [shuttle, band], hard_curfew: Time { minute: end + 3 } },
    delays: [(late, 1 + rng.below(8))],
    lengths: List.filled_by(rng.below(2), _ => (names[names.size - 1], rng.below(20))),
    now: start + rng.below(10),
  }
}

// The library's answer to the same story.
fn Story.late_day(self) -> LateDay {
  plan = Plan.of(@draft)
  LateDay.of(plan, Progress {
    delays: @delays.map(((name, minutes)) => Delay { event: id_of(plan, name), minutes }),
    lengths: @lengths.map(((name, minutes)) => Length { event: id_of(plan, name), minutes }),
    now: @now.map(minute => Time { minute }),
  })
}

fn expect_models_day(story: Story) {
  planned = model_day(story.draft, [])
  if story.is_too_late() {
    expect story.late_day() fails Problem.too_late(name) and story.times()[name].1 > 7 * 24 * 60
  } else if planned.total() is none {
    expect story.late_day() fails Impossible { breaches }
      and by_name(breaches) == by_name(planned.breaches)
  } else {
    day = story.late_day()
    expect planned.total() == day.planned_total
    expect_same_day(day.plan, day.quote, story.day())
  }
}

test "a late day has the model's times, and its invoices or its breaches" (seed: u64) {
  expect_models_day(random_story(seed))
}

test "any terms that a contract can hold give the model's late day" (seed: u64, terms: Contract) {
  set_time_limit(120s)
  var story = random_story(seed)
  story.draft.contracts = [Contract { ..terms, events: story.draft.contracts[0].events }]
  expect_models_day(story)
}

test "with no delay or length, a late day is the day that was planned" (seed: u64) {
  story = Story { ..random_story(seed), delays: [], lengths: [] }
  planned = model_day(story.draft, [])
  if planned.total() is none { return }
  day = story.late_day()
  expect_same_day(day.plan, day.quote, planned)
}

test "time to spare matches the model" (seed: u64, step: Step) {
  set_time_limit(120s)
  story = random_story(seed)
  if not story.has_late_day() { return }
  day = story.late_day()
  for tried in [1, step] {
    expect time_to_spare(day, 60, tried)
        .map(spare => (day.plan.events[spare.event].name, Int(spare.minutes), spare.is_at_least))
      == story.time_to_spare(60, tried)
  }
}

// Few random stories call for cuts, so each test tries several.
fn late_stories(seed: u64) -> List<Story> {
  stories = List.filled_by(8, at => random_story(seed +% u64(2 * at)))
    + List.filled_by(8, at => crowded_story(seed +% u64(at)))
  stories.filter(story => story.has_late_day())
}

fn expect_models_cuts(story: Story, step: Step) {
  day = story.late_day()
  match advise_cuts(day, step) {
    :cannot_be_saved => expect story.cuts(step) is none
    :no_cuts => expect story.cuts(step) is some((cuts, _)) and cuts.is_empty()
    :cuts(lengths, total) => {
      named = lengths.map(cut => (day.plan.events[cut.event].name, Int(cut.minutes)))
      expect not named.is_empty() and story.cuts(step) == (named, total)
    }
  }
}

test "the cuts match the model" (seed: u64) {
  set_time_limit(120s)
  for story in late_stories(seed) { expect_models_cuts(story, 1) }
}

test "rounded cuts match the model" (seed: u64, step: Step) {
  set_time_limit(120s)
  for story in late_stories(seed) { expect_models_cuts(story, step) }
}

// Even among crowded stories, few need a second pass or are left unrounded. These include both.
test "the cuts match the model on 1,000 crowded days" {
  set_time_limit(120s)
  for seed in 0..1000 {
    story = crowded_story(u64(seed))
    expect_models_cuts(story, 1)
    expect_models_cuts(story, 4)
  }
}

test "the advised lengths, given back, make the advised total and leave the past alone" (
  seed: u64,
  drawn: Step,
) {
  step: Step = each(1, drawn)
  for story in late_stories(seed) {
    day = story.late_day()
    :cuts(lengths, total) = advise_cuts(day, step) else continue
    after =
      LateDay.of(day.plan, Progress { ..day.progress, lengths: day.progress.lengths + lengths })
    expect after.quote.outcome is :possible(bill) and bill.total == total
    if day.quote.outcome is :possible(uncut) { expect total < uncut.total }

    now = story.now else continue
    for id, was in day.quote.times {
      time = after.quote.times[id]
      expect min(time.start, now) == min(was.start, now) and min(time.end, now) == min(was.end, now)
    }
  }
}
