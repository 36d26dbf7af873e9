// Runs the command on random weddings, and compares what it prints with the slow models.

import json
import server/scenarios { run_command }
import ../main { with_command }
import ./answers { cannot_be_saved, cuts, expect_advice, no_cuts, rows, spare_heading }
import ../wedding/late_model { NamedSpare, Story }
import ../wedding/model { NamedDelay, model_day }
import ../wedding/random_stories { random_story }
import ../wedding/random_weddings { random_delays, random_draft }
import ../wedding/units { Step, Time }

with scenarios

fn delay_options(delays: [NamedDelay]) -> Text {
  delays.map(delay => " --delay {delay.event}={delay.minutes}").join("")
}

fn late_command(story: Story) -> Text {
  var command = "late - --up-to 30" + delay_options(story.delays)
  for given in story.lengths { command += " --length {given.event}={given.minutes}" }
  if story.now is some(minute) { command += " --now {Time { minute }}" }
  command
}

fn spare_row(spare: NamedSpare) -> Text {
  "{spare.event}: {if spare.is_at_least { "at least " } else { "" }}{spare.minutes} min to spare"
}

// The first number in a line of advice.
fn figure(line: Str) -> Int {
  line.words().filter_map(word => word.to_int()).first() else panic("advice has a figure")
}

fn wording(line: Str) -> Text { line.words().filter(word => word.to_int() is none).join(" ") }

test "bill prints the model's total, or no price if the model passes a hard curfew" (seed: u64) {
  draft = random_draft(seed)
  delays = random_delays(seed, draft)
  command = "bill -" + delay_options(delays)
  with_command(() => {
    answer = run_command(command, input: json.encode(draft))
    if model_day(draft, delays).total() is some(total) {
      expect answer.exit_code == 0
      expect answer.stdout.contains("\nTotal: {total.text().with_commas()}")
    } else {
      expect answer.exit_code == 1
      expect answer.stdout.contains("\nImpossible") and not answer.stdout.contains("Total")
    }
  })
}

test "slack prints the model's free slack for every event" (seed: u64) {
  draft = random_draft(seed)
  with_command(() => {
    answer = run_command("slack -", input: json.encode(draft))
    planned = model_day(draft, []).total() else {
      expect answer.exit_code == 1 and not answer.stdout.contains("free slack")
      return
    }

    expect answer.exit_code == 0
    for name, time in model_day(draft, []).times {
      var free = 0
      while free < 120
          and model_day(draft, [NamedDelay { event: name, minutes: free + 1 }]).total()
            is some(total)
          and total <= planned {
        free += 1
      }

      minutes = if free == 120 { "at least 120" } else { "{free}" }
      expect answer.stdout.contains(
        "\n{name} at {Time { minute: time.start }}: {minutes} min of free slack\n"
      )
    }
  })
}

test "late prints the model's total, time to spare and cuts" (seed: u64, drawn: Step) {
  set_time_limit(120s)
  story = random_story(seed)
  (option, step) = each(("", 1), (" --step {drawn}", Int(drawn)))
  command = late_command(story) + option
  with_command(() => {
    answer = run_command(command, input: json.encode(story.draft))
    if not story.has_late_day() {
      expect answer.exit_code == if story.is_too_late() { 2 } else { 1 }
      expect not answer.stdout.contains("As planned")
      return
    }

    if story.day().total() is some(total) {
      expect answer.exit_code == 0
        and answer.stdout.contains("\nTotal: {total.text().with_commas()}")
    } else {
      expect answer.exit_code == 1 and not answer.stdout.contains("Total")
    }

    expect rows(answer).filter(row => row.ends_with("to spare"))
      == story.time_to_spare(30, step).map(spare_row)

    advised = story.cuts(step) else {
      expect_advice(answer, cannot_be_saved)
      return
    }

    listed = advised.lengths.map(
      cut => "{cut.event} by {story.length_of(cut.event) - cut.minutes} min, to {cut.minutes}"
    )
    expect rows(answer).count(row => row.starts_with("Cut ")) == listed.size
    if listed.is_empty() {
      expect_advice(answer, no_cuts)
    } else {
      expect_advice(answer, cuts(listed, advised.total.text().with_commas()))
    }
  })
}

test "any times to spare have one heading, and are free if they're used as it says" (seed: u64) {
  set_time_limit(120s)
  story = random_story(seed)
  (command, input) = (late_command(story), json.encode(story.draft))
  with_command(() => {
    answer = run_command(command, input: input)
    spare = rows(answer).filter(row => row.ends_with(" to spare"))
    expect answer.stdout.count(spare_heading) == if spare.is_empty() { 0 } else { 1 }
    if spare.is_empty() { return }
    expect answer.stdout.contains("\n\n{spare_heading}\n{spare.join("\n")}\n\n")

    for row in spare {
      (name, _) = row.cut(':')
      expect story.day().total() is some(total)
        and story.with_length(name, story.length_of(name) + figure(row)).costs_at_most(total)
    }
  })
}

test "a step changes only the figures in the advice, and only to the safe side" (
  seed: u64,
  step: Step,
) {
  set_time_limit(120s)
  story = random_story(seed)
  input = json.encode(story.draft)
  with_command(() => {
    exact = run_command(late_command(story), input: input)
    rounded = run_command("{late_command(story)} --step {step}", input: input)
    expect rounded.exit_code == exact.exit_code and rounded.stderr == exact.stderr
    (before, after) = (exact.stdout.lines(), rounded.stdout.lines())
    expect after.size == before.size
    for at, was in before {
      line = after[at]
      if was.starts_with("Cut ") {
        expect wording(line) == wording(was) and figure(line) >= figure(was)
      } else if was.ends_with(" to spare") {
        expect wording(line) == wording(was) and figure(line) <= figure(was)
      } else if was.starts_with("With these cuts: ") {
        expect line.starts_with("With these cuts: ")
      } else {
        expect line == was
      }
    }
  })
}
