# Notes

## Open questions
There are none.

## Rules that must always hold
1. A delay within an event's reported free slack never raises the bill, and never passes a hard curfew.
2. Overtime is rounded up to each vendor's own block only once per continuous span.
3. A timeline that passes a hard curfew is reported as impossible, whatever the budget. No other timeline is.
4. No event starts before the ones that it follows are over, and none is pushed further than it has to be.
5. Every delay at which the total changes is listed, and no other.
6. `slack` advises prebooking another hour exactly when it would be cheaper. `late` never does.
7. A vendor never pays a night's fee or late-night price unless they're on the clock during that night.
8. Free slack, the jumps and the prebooking advice agree with the bill, also where a delay carries work past 06:00.
9. Giving the advised lengths back as `--length` makes a possible day with exactly the advised total. At any step, that total meets the goal, is less than a possible day costs uncut, and is no more than with no step.
10. No cut goes below an event's shortest, or into the past.
11. An event that runs longer, within its time to spare, never raises the bill or passes a hard curfew.
12. With no delay or length given, `late` has the plan's own bill.
13. A step never makes a cut smaller, or a time to spare larger.
14. A step changes only the advice. The timeline, the bill and the exit code stay as they are.
15. With no step, or a step of 1, the advice is to the minute.
16. `No cuts can make the day possible` appears only if the day is impossible with every event as short as its `shortest_minutes` and `--now` allow, whether or not it was given a length.
17. A given length is never cut if the day can be possible with all of the given lengths kept.
18. With no step, no one cut could be dropped or made smaller with the goal still met.

Rules 1, 5 and 8 are about the total that `bill` gives, where a vendor's arrival moves with the delay.

## Other rules
- In `bill` and `slack`, included hours move with their events. A vendor's clock starts with the setup for their first event, wherever that falls, so a delay can also lower the bill.
- In `late`, a vendor's arrival doesn't move. A delay or a longer event can still lower the bill, as when two spans become one and are rounded once.
- A contract has one allowance of hours for all the events that it names, used up in order of time. Setup, packing up and waiting between events all use it.
- Only an idle gap that the contract says is long enough to go off the clock ends a continuous span. With no such term, a vendor's day is one span.
- A block costs the price in force when it begins, so one from 22:59 to 23:29 escapes a rate from 23:00. Late-night rates don't apply to included hours.
- A meal break is a charge that a long span brings. It doesn't stop the clock or move events.
- The day may have a hard curfew, by which every event ends, and a contract may have one, by which that vendor has packed up. Packing up may run past the day's, since a contract can have its own.
- Free slack is for delaying one event, along with all that it pushes. Two separate delays, each within its own slack, may cost money together.
- An event can be moved earlier only by editing the plan. A delay is never negative.
- A delay is in whole minutes, from the event's planned start. It pushes the events that follow, once the idle time before them is used up, and never moves one earlier.
- Delays that meet don't add up. An event that's pushed 20 minutes and also delayed 30 starts 30 minutes late.
- Ending exactly at a curfew, at the end of the included time or as a meal break falls due costs nothing.
- A span of no minutes is on the clock, so it brings a curfew fee if it's after the fee's time and before 06:00.
- A rate or a fee at exactly 06:00 lasts until 06:00 on the next day.
- A fall in the total is a jump too. Free slack ends at the first delay that costs more than the plan, even if a longer one doesn't.
- Prebooking is weighed for one vendor and one hour at a time, and isn't advised on a tie.
- Time to spare is for one event at a time, and ends at the first minute that costs more, even if a later one doesn't. The limit of a week doesn't end it.
- Each cut is rounded by itself. The minutes that rounding gains aren't given back to another event.
- Whether an event is over goes by the day with its delays and lengths, before any cuts. A cut may end an event exactly at `--now`.
- A `--length` may be below the event's `shortest_minutes`, and is then never cut. One that equals the planned length still counts as given.
- `late` refuses bad input, including a day that ends beyond the week, before it looks at any hard curfew.
- A plan that's impossible as written gets the answer of `slack` from `late`, even if a `--length` would make the day possible.
- If `--event`, `--up-to`, `--now` or `--step` is given twice, the last one counts.
- Times are on one clock, with no time zone or daylight saving change. Money is in one currency, with two decimal places.
- Names are matched exactly, and sorted by their bytes, so `Z` comes before `a`. A plan is refused for an unknown field or event, a repeated name, a cycle of links, a contract with no events, two late-night rates with one start, or a late-night price below the usual one.
- So that a bill can't overflow, a plan ends within a week, a length or a delay is at most a week, and a price is at most 1,000,000,000. There may be 1,000 contracts, each with 1,000 curfew fees.
