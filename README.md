# Wedding Timeline Overtime

A library, and a small command, that show how moving one part of a wedding day pushes vendors into overtime, meal breaks or curfew fees, and how much slack is free.

## The command

Build it with `stet build -o tmp/wedding`.

```
$ tmp/wedding slack examples/garden.json --event dinner
Total: 21,745.00, which is within the budget of 23,000.00

dinner at 18:00: 10 min of free slack
  +11 min   22,045.00  band overtime +300.00
  +16 min   22,270.00  photographer overtime +225.00
  +21 min   23,420.00  venue overtime +750.00, venue curfew fees +400.00 (over budget)
  +26 min   23,600.00  caterer meal breaks +180.00 (over budget)
  +41 min   24,050.00  band overtime +300.00, band late night +150.00 (over budget)
  +46 min   24,275.00  photographer overtime +225.00 (over budget)
  +56 min   24,365.00  caterer overtime +90.00 (over budget)
  +66 min  impossible  venue finishes at 00:16+1, past the hard curfew of 00:15+1
  Prebooking another hour of venue saves 250.00 at +21 to +65 min
  Prebooking another hour of photographer saves 100.00 at +46 to +65 min
  Prebooking another hour of band saves 250.00 at +41 to +65 min
```

Without `--event`, `slack` covers every event. It tries each delay up to 120 minutes, or up to `--up-to MINUTES`.

`bill` shows the timeline, and each vendor's spans and charges. `--delay` is optional, and can be repeated.

```
$ tmp/wedding bill examples/garden.json --delay dinner=30
```

A plan named `-` is read from standard input. The exit code is 1 if the day is impossible, 2 for bad input, 3 if output was lost, and otherwise 0, even over budget.

## A plan

A plan is a JSON file such as [examples/garden.json](examples/garden.json). Times look like `18:30`. One before 06:00 has to name its day: `00:30+1` is after the wedding's midnight, and `05:00+0` is that morning. Required fields are in bold.

| The day | |
|-|-|
| **`events`**, `contracts` | Lists, in any order. |
| `hard_curfew` | Every event has to be over by this time. |
| `budget` | A total above this is marked. |

| An event | |
|-|-|
| **`name`**, **`minutes`** | Its name and length. |
| `at` | It doesn't start before this time. It needs `at`, `after` or both. |
| `after` | Each **`event`** that it waits for, with any `gap_minutes` between them. |

| A contract | |
|-|-|
| **`vendor`**, **`events`** | Who it's with, and the names of the events that they work. |
| **`base_price`**, **`included_minutes`** | The package. Its time moves with those events. For a fixed call time, add an event of 0 minutes to them. |
| `setup_minutes`, `teardown_minutes` | Time on the clock before and after each event. |
| `release_gap_minutes` | An idle gap at least this long is off the clock, and ends a continuous span. |
| **`overtime`** | Its **`block_minutes`** and **`block_price`**. `late_night` lists rates, each with a **`from`** time and a full **`block_price`**. |
| `prebook_hour_price` | What one more included hour costs in advance. |
| `meal_break` | A **`price`** for each time that a span runs past another **`every_minutes`**. |
| `curfew_fees` | Each has a **`price`**, charged once if the vendor leaves **`after`** its time. |
| `hard_curfew` | The vendor has to have packed up by this time. |

## The library

It's in src/wedding/, and does no input or output. Make a `Plan` from JSON, or from a `Draft` with `Plan.of`. Then `quote` prices the day with any delays, and `outlook` gives an event's free slack, jumps and prebooking advice. This program runs from a file in src/.

```stet
import ./wedding/outlook { outlook }
import ./wedding/plan { Plan }
import ./wedding/quote { quote }
import ./wedding/timeline { Delay }

const garden: [u8] = embed "../examples/garden.json"

fn main() {
  wedding = Plan.from_json(garden)
  dinner = wedding.find_event("dinner") else panic("the example has a dinner")
  Console.print("{outlook(wedding, dinner, 120).free_slack} minutes are free")

  match quote(wedding, [Delay { event: dinner, minutes: 30 }]).outcome {
    :possible(bill) => Console.print("half an hour makes it {bill.total}")
    :impossible(_) => Console.print("half an hour passes a hard curfew")
  }
}
```

## What's proved, and what's tested

These are proved of the library, for every call that returns:

- No delay within an event's free slack raises the total or passes a hard curfew. One more minute does, unless the slack reaches the longest delay that was tried.
- Each span is billed for the fewest of its vendor's blocks that cover its overtime, and spans are only ever split at a release gap. Before rounding, overtime adds up to the time on the clock beyond what's included.
- A timeline is impossible exactly when it passes a hard curfew, whatever the budget.
- Each event keeps its length, and starts as soon as its time, its delay and its links allow.
- The jumps are exactly the delays at which the total changes, as far as the longest delay tried or the reported cutoff.
- One contract's prebooking saving is the difference between its two bills, and is given exactly when prebooking is cheaper.

The rest is only tested. A separate minute-by-minute model checks, on random weddings, the amounts in a total (setup, going off the clock, late-night rates, meal breaks and curfew fees), the matching of names to events, that the cutoff is the first impossible delay, and the delays at which each vendor's prebooking is advised. Reading a plan and printing the reports are tested on examples. Arithmetic is checked for overflow as it runs, and a script bills the dearest plan that the limits allow.
