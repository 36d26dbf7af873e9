# Wedding Timeline Overtime

Moving a wedding's dinner by half an hour can bring extra charges from the band, the photographer and the venue at once. This program shows a planner those charges in advance. You give it the day's events and each vendor's contract, and it says how far each event can be delayed for free, and what a longer delay costs in overtime, meal breaks and curfew fees. On the day itself, it prices running late, and says what to cut. It's a library, with a small command that drives it.

Its times and prices are proved to follow the rules on this page, while reading a plan and printing an answer are [only tested](#whats-proved-and-whats-tested). Read its [limits](#limits) before you rely on it.

## The command

Build it with `stet build -o tmp/wedding`, and run the examples from this folder.

Its main job is `slack`, which shows what a delay to an event would cost:

```
$ tmp/wedding slack examples/garden.json --event dinner
Total: 21,745.00, which is within the budget of 23,000.00

dinner at 18:00: 10 min of free slack
  +11 min   22,045.00  band overtime +300.00
  +16 min   22,270.00  photographer overtime +225.00
  +21 min   23,420.00  venue overtime +750.00, venue curfew fees +400.00 (over budget)
  +26 min   23,600.00  caterer meal breaks +180.00 (over budget)
  +41 min   24,050.00  band overtime +300.00, band late night +150.00 (over budget)
  +46 min   24,275.00  photographer overtime +225.00 (over budget)
  +56 min   24,365.00  caterer overtime +90.00 (over budget)
  +66 min  impossible  venue finishes at 00:16+1, past the hard curfew of 00:15+1
  Prebooking another hour of venue saves 250.00 at +21 to +65 min
  Prebooking another hour of photographer saves 100.00 at +46 to +65 min
  Prebooking another hour of band saves 250.00 at +41 to +65 min
```

So dinner can start up to 10 minutes late at no extra cost, which is its *free slack*. Each row is a *jump*, a delay at which the total changes. A delay of 66 minutes is *impossible*, since it passes a *hard curfew*, a time that no money can extend. The last lines say when booking another hour in advance would be cheaper than overtime.

Without `--event`, `slack` covers every event. It tries each delay up to 120 minutes, or up to `--up-to MINUTES`. Free slack is for one delay at a time, so try several together with `bill`.

`bill` shows the timeline, and each vendor's spans and charges. A *span* is a stretch of time for which a vendor stays on the clock. `--delay` is optional, and can be repeated. The answer ends like this:

```
$ tmp/wedding bill examples/garden.json --delay dinner=30
...
Vendor            Base  Overtime  Late night  Meal breaks  Curfew fees     Total
venue         8,000.00    750.00           -            -       400.00  9,150.00
photographer  3,200.00    225.00           -        45.00            -  3,470.00
band          4,500.00    300.00           -            -            -  4,800.00
caterer       5,400.00         -           -       180.00            -  5,580.00
shuttle         600.00         -           -            -            -    600.00

Total: 23,600.00, which is 600.00 over the budget of 23,000.00
```

Use `bill` and `slack` while you're planning, and can still tell the vendors to come later, since they move each vendor's arrival with the delay. Use `late` once the vendors have their call times, and will arrive then however late you're running. The garden's ceremony, 45 minutes late, comes to 22,370.00 by `bill` and 23,720.00 by `late`. So free slack may not be free on the day.

A plan named `-` is read from standard input. The exit code is 1 if the day is impossible, 2 for bad input, 3 if output was lost, and otherwise 0, even over budget. A closed pipe ends it quietly, with 141.

### Running late

[examples/garden_with_cuts.json](examples/garden_with_cuts.json) is the same wedding, but its cocktails, dinner and party may be cut to 40, 85 and 120 minutes. Here its ceremony starts 45 minutes late. `late` prints the day as `bill` does, and ends like this:

```
$ tmp/wedding late examples/garden_with_cuts.json --delay ceremony=45 --now 16:45
...
Total: 23,720.00, which is 720.00 over the budget of 23,000.00
As planned: 21,745.00

With no cuts, and one event at a time:
ceremony: 5 min to spare
cocktails: 5 min to spare
dinner: 5 min to spare
first dance: 5 min to spare
party: 5 min to spare
ride home: 25 min to spare

Cut cocktails by 20 min, to 40
Cut dinner by 15 min, to 85
With these cuts: 21,745.00
```

| Option | |
|-|-|
| `--delay EVENT=MINUTES` | Starts the event late, as in `bill`. No event starts before its planned start. |
| `--length EVENT=MINUTES` | Replaces the event's length. It can be repeated, and the last for an event counts. |
| `--now TIME` | Gives the time now, written like an event's `at`. An event that ends at or before it is over, so give a `--length` to one that's overrunning. |
| `--up-to MINUTES` | Sets the most time to spare to look for, which is 120 by default. |
| `--step MINUTES` | Gives the advice in multiples of this, from 1 to 60. It's 1 by default. |

**Call times** are the starts of a vendor's continuous spans in the plan as written. Each span keeps its start, and ends when they've packed up after all of its events. Spans that then overlap, or are less than a release gap apart, become one. None is split.

**Time to spare** is how much longer one event can run, with all that it pushes, before the total rises or a hard curfew is passed. It's listed for each event that isn't over, by planned start and then by name, unless the day is impossible. It's for the day with no cuts, so it may not be free once they're made.

**Cuts** go no lower than an event's `shortest_minutes`, and never end it before `--now`. An event that has none, or is over, isn't cut. Events that were given a `--length` may be cut only if no cuts to the others could make the day possible, and such a cut is counted from the given length. The goal is a possible day that costs no more than the plan, or than the day with every event that may be cut at its shortest, if that's higher. A day that meets it needs no cuts. Otherwise, working back from the last event, each is kept as long as it can be with the goal still met and the earlier ones at their shortest. So cocktails are cut before dancing. That's then repeated, with the other events as they stand, until nothing changes. **This advice may not be the cheapest, or the fewest minutes.**

**A step** changes only the advice. Each time to spare is rounded down to a multiple of it. The cuts are worked out as above, and then the minutes of each are rounded up, so `--step 5` turns a cut of 3 into one of 5. `With these cuts` is the total for the rounded cuts, which is never more than with no step. A cut isn't a multiple of the step in two cases:

- Rounding would take the event below its `shortest_minutes`, or end it before `--now`. It's then cut as far as it may be.
- The rounded cuts would cost more than the unrounded ones, as when a deeper cut parts two spans that the delay had joined. They're then all given to the minute.

The exit code is 1 if the day is impossible, even if cuts could save it. A day that would end more than a week after the wedding day begins is bad input. A plan that's impossible as written gets just the answer that `slack` gives it.

## Limits

The program gives no warning of any of these.

- **`No cuts are advised` doesn't mean that no cut would save money.** A shorter day can cost more, as when a cut parts a vendor's span in two and each is rounded up. If cutting everything that may be cut saves nothing, no cuts are advised, though a smaller cut might save. Nor are any advised for a day that costs no more than the plan. You can price a cut of your own with `--length`.
- **Of two delays for one event, the longer counts.** So `--delay ceremony=45 --delay ceremony=10` is a delay of 45 minutes.
- **`--now 10:15` is the morning,** even if you type it at night. The advice may then be to cut events that are over, so write `22:15`.
- **A brunch with no `+1` may be put on the wedding night.** An `at` of `10:00` is the wedding's own morning, so a brunch that comes `after` the ride home starts as soon as that ends. Write `10:00+1` for the next day.
- **A price of `8.000` is 8.00.** The point always marks decimals, so write eight thousand as `8000`.

## A plan

A plan is a JSON file such as [examples/garden.json](examples/garden.json). Required fields are in bold.

| The day | |
|-|-|
| **`events`**, `contracts` | Lists, in any order. |
| `hard_curfew` | Every event has to be over by this time. |
| `budget` | A total above this is marked. |

| An event | |
|-|-|
| **`name`**, **`minutes`** | Its name and length. |
| `at` | It doesn't start before this time. It needs `at`, `after` or both. |
| `after` | Each **`event`** that it waits for, with any `gap_minutes` between them. |
| `shortest_minutes` | What it may be cut to if the day runs late, which can't be above its `minutes`. |

| A contract | |
|-|-|
| **`vendor`**, **`events`** | Who it's with, and the names of the events that they work. |
| **`base_price`**, **`included_minutes`** | The package. Its time moves with those events. For a fixed call time, add an event of 0 minutes to them. Setup and release gaps apply to that event too. |
| `setup_minutes`, `teardown_minutes` | Time on the clock before and after each event. |
| `release_gap_minutes` | An idle gap at least this long is off the clock, and ends a continuous span. |
| **`overtime`** | Its **`block_minutes`** and **`block_price`**. `late_night` lists rates, each with a **`from`** time and a full **`block_price`**. |
| `prebook_hour_price` | What one more included hour costs in advance. |
| `meal_break` | A **`price`** for each time that a span runs past another **`every_minutes`**. |
| `curfew_fees` | Each has a **`price`**, charged once if the vendor is on the clock **`after`** its time, that night. |
| `hard_curfew` | The vendor has to have packed up by this time. |

### Times

Times are on a 24-hour clock, as in `18:30`, and may name their day: `00:30+1` is after the wedding's midnight, and `05:00+0` is that morning. These are refused unless they do:

- Any time before 06:00.
- Any time with a one-digit hour. So `6:00` is refused, while `06:00` and `6:00+0` are the morning.
- The time of a hard curfew, a curfew fee or a late-night rate, if it's before 13:00. That includes `12:00` and `12:30`.

That doesn't catch every slip. An event at `10:00` or `11:30` is still in the morning, with no warning, so write `22:00` or `23:30` for the evening. A `Time` that a program builds from a number isn't restricted.

**`+1` is a day, and not a time zone.** Write every time as the wedding's own clocks show it. A day is a single digit, so `23:30+01` is refused. But a zone that's written as `+1` can't be caught: `23:30+1` is always the next night.

### Nights

A late-night rate or a curfew fee belongs to one night, which ends at the first 06:00 after its time. It doesn't repeat, so a second night needs its own, such as `23:00+1`.

- A rate is in force for a block that begins at or after its `from`, and before its night ends. If several are, the latest `from` wins. If none is, the block has the usual price.
- A fee is charged once if any of the vendor's continuous spans ends after its time, and begins before its night ends.
- The morning doesn't end a span, or change how blocks are counted.

A hard curfew never lifts, so one of `23:30` for the day makes the next day's brunch impossible. A plan for a weekend should put the night's hard curfew on the contracts that end that night.

## The library

The library is in src/wedding/, and does no input or output. Make a `Plan` from JSON, or from a `Draft` with `Plan.of`. Then `quote` prices the day with any delays, and `outlook` gives an event's free slack, jumps and prebooking advice. `LateDay.of` prices a day that's running late, and `time_to_spare` and `advise_cuts` take that day, and an optional `step`. A `Spare`'s `is_at_least` says that there may be more.

These commands make a new project beside this one, and add the library and the example to it:

```sh
wedding=$PWD
stet new ../planner tool empty
cd ../planner
stet add "$wedding/src/wedding" local/wedding
cp "$wedding/examples/garden.json" src/
```

Save this program there as src/main.stet, and run it with `stet run src/main.stet`.

```stet
import local/wedding/cuts { advise_cuts }
import local/wedding/late { LateDay, Length, Progress }
import local/wedding/outlook { outlook }
import local/wedding/plan { Plan }
import local/wedding/quote { quote }
import local/wedding/spare { time_to_spare }
import local/wedding/timeline { Delay }

const garden: [u8] = embed "garden.json"

fn main() {
  wedding = Plan.from_json(garden)
  dinner = wedding.find_event("dinner") else panic("the example has a dinner")
  Console.print("{outlook(wedding, dinner, 120).free_slack} minutes are free")

  match quote(wedding, [Delay { event: dinner, minutes: 30 }]).outcome {
    :possible(bill) => Console.print("half an hour makes it {bill.total}")
    :impossible(_) => Console.print("half an hour passes a hard curfew")
  }

  day = LateDay.of(wedding, Progress { lengths: [Length { event: dinner, minutes: 130 }] })
  if day.quote.outcome is :possible(bill) { Console.print("a long dinner makes it {bill.total}") }
  for spare in time_to_spare(day, 120) {
    if spare.event == dinner { Console.print("it has {spare.minutes} more minutes to spare") }
  }

  match advise_cuts(day) {
    :no_cuts => Console.print("no cuts are advised")
    :cuts(lengths, total) => Console.print("{lengths.size} cuts make it {total}")
    :cannot_be_saved => Console.print("no cuts can make the day possible")
  }
}
```

## What's proved, and what's tested

In short, the library's calculations are proved, for every plan:

- A delay to one event, within its free slack, never raises the total that `bill` gives.
- Overtime is rounded up to each vendor's own block only once per continuous span.
- A timeline is reported as impossible exactly when it passes a hard curfew, whatever the budget.
- On a late day, any one event's time to spare is free. The advised cuts make a possible day at the advised total, and never go below an event's shortest length or into the past.

Reading the plan's JSON and the options, and printing the answers, are only tested. So are the causes that are given for a jump, and the choice to cut earlier events first. Tests also compare the answers with a separate, slow model on random weddings. The proofs don't rule out a crash.

The rest of this page is the full account.

### Proved

These are proved of the library, from a `Draft` to a `Quote`, an `Outlook` or a `LateDay`:

- **The plan** keeps the events, lengths, links, contracts, curfews and budget that the planner wrote, and ties each contract to just the events that it names. It ends within the week.
- **A draft is refused** for a repeated or unknown name, an event with no start, a shortest length above the event's own, a contract with no events or more than 1,000 contracts. Any other draft is refused only for a cycle, or for an event that no timing could end within the week. That a reported cycle is real, and which fault is reported, are only tested.
- **Each event** keeps its length, and starts as soon as its time, its delays and its links allow. With no delay, nothing moves.
- **A timeline is impossible** exactly when it passes a hard curfew, whatever the budget. It then lists every event and vendor that's late, with the right times, and no other.
- **A vendor's spans** cover their events, setup and packing up, and reach no further. They're split at every release gap, and nowhere else.
- **Overtime** is the time on the clock after the included time has run out. Each span is billed for the fewest of its vendor's blocks that cover its overtime.
- **The other charges** follow the contract: its base price, the late-night rate in force as each block begins, the meal breaks that each span runs past, and each curfew fee, once, if a span ends after its time and begins before its night ends.
- **A night** ends at the first 06:00 after its rate's or fee's time. A vendor pays that rate or fee only if they're on the clock between the two.
- **A bill** has one such invoice for each contract, and its total is the sum of their charges.

These are proved of a delay to one event at a time. They price it as `bill` does, with the vendors' arrivals moved, so they say nothing of what it costs in `late`:

- **Free slack.** No delay within it raises the total or passes a hard curfew. One more minute does, unless the slack reaches the longest delay that was tried.
- **The cutoff.** Every delay before it is possible, and every one from there on is impossible, even beyond those that were tried. With no cutoff, all that were tried are possible.
- **The jumps** are exactly the delays at which the total changes, in order and each with its total, as far as the longest delay tried or the cutoff.
- **Prebooking** is advised for a vendor at exactly those of the same delays where another hour would be cheaper. The saving is the difference between the contract's two bills.

And these are proved of a late day:

- **Its events** have the last length that they were given, or else their own, and start as soon as their planned starts, delays and links allow.
- **The day** is refused exactly when it would end after the week, or the plan is impossible as written. It's impossible exactly when it passes a hard curfew, with the same list of who's late.
- **Call times.** A vendor is billed without a break from each call time until they've packed up after that span's events, and no span begins at any other time. The rules above for joining spans, overtime, the other charges and the total all apply.
- **With no delay or length,** it has the plan's own times, invoices and total.
- **Time to spare** is listed for just the events that aren't over, if the day is possible. Any one event can run that much longer without raising the total or passing a hard curfew, if nothing else changes. It counts up to the first minute that isn't free, or the most that was tried, and is then rounded down to a multiple of the step. It says "at least" exactly when every minute tried is free.
- **Cuts** are advised exactly when the day misses the goal and is possible at its shortest. If it's said that no cuts can make the day possible, then none that the shortest lengths and the time now allow would, even to events that were given a length.
- **The advised total** is exactly what the day costs with the cuts given back as lengths, and that day is possible.
- **At any step,** the cuts meet the goal, cost less than a possible day does uncut, and cost no more than with no step.
- **With no step,** no one cut could be dropped or made smaller with the goal still met.
- **A step** cuts the same events, and none by less. Each cut is rounded up to a multiple of the step, or else as far as is allowed. But if that would cost more than the unrounded cuts, none is rounded.
- **No cut** takes an event below its shortest, or changes any part of the timeline before now. None shortens an event that was given a length, if the day is possible as it is or with cuts to the others.

That the later events are the first to be kept long is only tested. So is the order in which events, cuts and times to spare are listed.

The proofs cover calls that return, so they don't rule out a panic. They take the claims of Stet's own libraries as given, such as those of sorting a list or a graph.

### Only tested

- A separate minute-by-minute model checks each cause of a jump, that no breach is listed twice, and the breaches with which `outlook` refuses an impossible day. It also checks the proved answers, in case a claim misstates a rule. It uses random weddings, some of which run past 06:00 or into a second night, with up to four delays at once of up to a week each, and outlooks of up to four hours. Quotes are also tried with any terms, lengths, starts and gaps that a draft can hold.
- The model checks late days too, with random delays, lengths, shortest lengths, steps and times for now. It finds the cuts by following the rule above, and time to spare of up to an hour. Cuts are also checked on crowded days, where a shorter day is likelier to cost more.
- Cycles, and the events that they name, are tried for every way to link four events.
- Which times have to name their day is tried for every minute of the day, in every field that holds a time. So that a time zone isn't read as a day, thousands of endings for a time are tried there too.
- An outlook's memory is limited in tests with up to 500 spans and a day of delays.
- A script adds the library to a new project, and runs the program above there. Another runs each example of the command.
- The command's total, free slack, time to spare, cuts and exit code are compared with the model on random weddings. There, a step is also checked to leave the exit code, the timeline and the bill as they are. The rest of reading JSON, times and options, marking a total as over budget, and printing is tested on examples.

### Checked at run time

- Lengths, steps, prices and late-night rates are checked against their limits as a value is read or made. JSON that breaks one is refused, and a caller's code that does panics. So does passing an event id that the plan doesn't have.
- Each plan is checked to have put every event after those that it follows.
- Arithmetic is checked for overflow, and a script bills the dearest plan that the limits allow. Those limits don't cover times that a caller passes straight to `schedule`, `invoice`, `saving` or `Span.minutes`, which can overflow and panic if the times are many decades from the wedding.
