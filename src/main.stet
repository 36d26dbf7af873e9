// The command that drives the library in wedding/.

import cli
import io
import system
import ./report
import ./wedding/cuts { advise_cuts }
import ./wedding/late { LateDay, Length, Progress }
import ./wedding/outlook { Impossible, outlook }
import ./wedding/plan { Plan, Problem }
import ./wedding/quote { Quote, quote }
import ./wedding/spare { time_to_spare }
import ./wedding/timeline { Delay, EventId }
import ./wedding/units { Minutes, Step, Time }

// Shows what moving part of a wedding day would cost.
type Command =
  | bill(plan: cli.FileOrDash, BillOptions)  // show the timeline, and each vendor's spans and cost
  | slack(plan: cli.FileOrDash, SlackOptions)  // show what a delay to each event would cost
  | late(plan: cli.FileOrDash, LateOptions)  // price a late day, and say what to cut

data BillOptions {
  delays: List<Text>,  // start an event later than planned
}

data SlackOptions {
  event: Text?,          // show just this event
  up_to: Minutes = 120,  // the longest delay to try
}

data LateOptions {
  delays: List<Text>,    // start an event later than planned
  lengths: List<Text>,   // make an event longer or shorter
  now: Time?,            // events that end by this time are over
  up_to: Minutes = 120,  // the most time to spare to look for
  step: Step = 1,        // round the advice to a multiple of this
}

Command is cli.Cli
BillOptions is cli.Cli { delays as "--delay EVENT=MINUTES" }
SlackOptions is cli.Cli { event as "--event NAME", up_to as "--up-to MINUTES" }

LateOptions is cli.Cli {
  delays as "--delay EVENT=MINUTES",
  lengths as "--length EVENT=MINUTES",
  now as "--now TIME",
  up_to as "--up-to MINUTES",
  step as "--step MINUTES"
}

table Exit    | code: u8 {
  done        | 0
  impossible  | 1
  bad_input   | 2
  lost_output | 3
}

type BadInput { message: Text }
type Answer { text: Text, exit: Exit }

fn load(file: cli.FileOrDash) -> Plan {
  Plan.from_json(io.reader_or_stdin(file.path()).read_all()) catch e {
    fail BadInput { message: "{e}" }
  }
}

fn find_event(plan: Plan, name: Str) -> EventId {
  plan.find_event(name) else fail BadInput { message: "no event is named \"{name}\"" }
}

fn read_delay(plan: Plan, text: Str) -> Delay {
  (event, minutes) = read_event_minutes(plan, "--delay", text)
  Delay { event, minutes }
}

fn read_length(plan: Plan, text: Str) -> Length {
  (event, minutes) = read_event_minutes(plan, "--length", text)
  Length { event, minutes }
}

fn read_event_minutes(plan: Plan, option: Str, text: Str) -> (EventId, Minutes) {
  (name, digits) = text.cut_last('=')
  minutes = read_minutes(digits) else fail BadInput {
    message: "{option} needs EVENT=MINUTES, from 0 to a week, and not \"{text}\"",
  }

  (find_event(plan, name), minutes)
}

fn read_minutes(digits: Str?) -> Minutes? { Minutes.of(try (try digits).to_int()) }

fn bill(plan: Plan, options: BillOptions) -> Answer {
  day = quote(plan, options.delays.map(text => read_delay(plan, text)))
  Answer { text: report.day(plan, day), exit: exit_for(day) }
}

fn exit_for(day: Quote) -> Exit {
  if day.outcome is :possible(_) { :done } else { :impossible }
}

fn slack(plan: Plan, options: SlackOptions) -> Answer {
  chosen = chosen_events(plan, options.event)
  var text = match quote(plan, []).outcome {
    :possible(planned) => report.total(plan, planned.total)
    :impossible(breaches) => return Answer { text: report.impossible(breaches), exit: :impossible }
  }

  for id in chosen {
    found = outlook(plan, id, options.up_to) catch _ { panic("the day is possible as planned") }
    text += "\n" + report.outlook(plan, plan.events[id], found)
  }

  Answer { text, exit: :done }
}

// Returns the named event, or else all of them, by planned start and then in the plan's order.
fn chosen_events(plan: Plan, name: Text?) -> List<EventId> {
  if name is some(wanted) { return [find_event(plan, wanted)] }
  plan.events_by(id => plan.events[id].earliest.minute)
}

fn late(take plan: Plan, options: LateOptions) -> Answer {
  progress = Progress {
    delays: options.delays.map(text => read_delay(plan, text)),
    lengths: options.lengths.map(text => read_length(plan, text)),
    now: options.now,
  }

  day = LateDay.of(plan, progress) catch e {
    match e {
      Problem(problem) => fail BadInput { message: "{problem}" }
      Impossible(as_written) => return Answer {
        text: report.impossible(as_written.breaches),
        exit: :impossible,
      }
    }
  }

  text = report.late_day(day, time_to_spare(day, options.up_to, options.step))
    + "\n"
    + report.advice(day, advise_cuts(day, options.step))
  Answer { text, exit: exit_for(day.quote) }
}

fn run(command: Command) -> Answer {
  match command {
    :bill(file, options) => bill(load(file), options)
    :slack(file, options) => slack(load(file), options)
    :late(file, options) => late(load(file), options)
  }
}

fn main() -> u8 {
  command = cli.read<Command>("wedding") catch e { return cli.report(e) }
  answer = run(command) catch e {
    return io.report(Exit.bad_input.code, "wedding: {system.unquoted_line(e.message)}")
  }

  io.with_stdout(add => add(answer.text)) catch e {
    return io.report(Exit.lost_output.code, "wedding: the output is incomplete: {e}")
  }

  answer.exit.code
}
