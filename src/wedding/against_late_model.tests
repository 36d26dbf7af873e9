// Compares late days with the slow model in late_model.tests, on random weddings.

import ./against_model { by_name, delays_by_id, expect_same_day, id_of }
import ./contract { Contract }
import ./cuts { advise_cuts }
import ./late { LateDay, Length, Progress }
import ./late_model { Cuts, NamedSpare, Story }
import ./model { NamedLength, model_day }
import ./outlook { Impossible }
import ./plan { Plan, Problem }
import ./random_stories { crowded_story, random_story }
import ./spare { time_to_spare }
import ./timeline { Delay }
import ./units { Step, Time }

// The library's answer to the same story.
fn Story.late_day(self) -> LateDay {
  plan = Plan.of(@draft)
  LateDay.of(plan, Progress {
    delays: delays_by_id(plan, @delays),
    lengths: @lengths.map(given => Length {
      event: id_of(plan, given.event),
      minutes: given.minutes,
    }),
    now: @now.map(minute => Time { minute }),
  })
}

fn expect_models_day(story: Story) {
  planned = model_day(story.draft, [])
  if story.is_too_late() {
    expect story.late_day() fails Problem.too_late(name) and story.times()[name].end > 7 * 24 * 60
  } else if planned.total() is none {
    expect story.late_day() fails Impossible { breaches }
      and by_name(breaches) == by_name(planned.breaches)
  } else {
    day = story.late_day()
    expect planned.total() == day.planned_total
    expect_same_day(day.plan, day.quote, story.day())
  }
}

test "a late day has the model's times, and its invoices or its breaches" (seed: u64) {
  expect_models_day(random_story(seed))
}

test "any terms that a contract can hold give the model's late day" (seed: u64, terms: Contract) {
  set_time_limit(120s)
  var story = random_story(seed)
  story.draft.contracts = [Contract { ..terms, events: story.draft.contracts[0].events }]
  expect_models_day(story)
}

test "with no delay or length, a late day is the day that was planned" (seed: u64) {
  story = Story { ..random_story(seed), delays: [], lengths: [] }
  planned = model_day(story.draft, [])
  if planned.total() is none { return }
  day = story.late_day()
  expect_same_day(day.plan, day.quote, planned)
}

test "time to spare matches the model" (seed: u64, step: Step) {
  set_time_limit(120s)
  story = random_story(seed)
  if not story.has_late_day() { return }
  day = story.late_day()
  for tried in [1, step] {
    found = time_to_spare(day, 60, tried).map(spare => NamedSpare {
      event: day.plan.events[spare.event].name,
      minutes: spare.minutes,
      is_at_least: spare.is_at_least,
    })

    expect found == story.time_to_spare(60, tried)
  }
}

// Few random stories call for cuts, so each test tries several.
fn late_stories(seed: u64) -> List<Story> {
  stories = List.filled_by(8, at => random_story(seed +% u64(2 * at)))
    + List.filled_by(8, at => crowded_story(seed +% u64(at)))
  stories.filter(story => story.has_late_day())
}

fn expect_models_cuts(story: Story, step: Step) {
  day = story.late_day()
  match advise_cuts(day, step) {
    :cannot_be_saved => expect story.cuts(step) is none
    :no_cuts => expect story.cuts(step) is some(cuts) and cuts.lengths.is_empty()
    :cuts(lengths, total) => {
      named = lengths.map(cut => NamedLength {
        event: day.plan.events[cut.event].name,
        minutes: cut.minutes,
      })

      expect not named.is_empty() and story.cuts(step) == Cuts { lengths: named, total }
    }
  }
}

test "the cuts match the model" (seed: u64) {
  set_time_limit(120s)
  for story in late_stories(seed) { expect_models_cuts(story, 1) }
}

test "rounded cuts match the model" (seed: u64, step: Step) {
  set_time_limit(120s)
  for story in late_stories(seed) { expect_models_cuts(story, step) }
}

// Even among crowded stories, few need a second pass or are left unrounded. These include both.
test "the cuts match the model on 1,000 crowded days" {
  set_time_limit(120s)
  for seed in 0..1000 {
    story = crowded_story(u64(seed))
    expect_models_cuts(story, 1)
    expect_models_cuts(story, 4)
  }
}

test "the advised lengths, given back, make the advised total and leave the past alone" (
  seed: u64,
  drawn: Step,
) {
  step: Step = each(1, drawn)
  for story in late_stories(seed) {
    day = story.late_day()
    :cuts(lengths, total) = advise_cuts(day, step) else continue
    after =
      LateDay.of(day.plan, Progress { ..day.progress, lengths: day.progress.lengths + lengths })
    expect after.quote.outcome is :possible(bill) and bill.total == total
    if day.quote.outcome is :possible(uncut) { expect total < uncut.total }

    now = story.now else continue
    for id, was in day.quote.times {
      time = after.quote.times[id]
      expect min(time.start, now) == min(was.start, now) and min(time.end, now) == min(was.end, now)
    }
  }
}
