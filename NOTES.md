# Notes

## Rules that must always hold
1. No event starts before the ones that it follows are over, and none is pushed further than it has to be.
2. A timeline that passes a hard curfew is reported as impossible, whatever the budget. No other timeline is.
3. Overtime is rounded up to each vendor's own block only once per continuous span.
4. A vendor never pays a night's fee or late-night price unless they're on the clock during that night.
5. `slack` agrees with `bill` on every delay to one event, even one that carries work past 06:00. A delay within the free slack never raises the bill or passes a hard curfew. Every delay at which the total rises or falls is listed, and no other. Prebooking another hour is advised exactly when it would be cheaper.
6. With no delay or length given, `late` has the plan's own bill.
7. An event that runs longer, within its time to spare, never raises the bill or passes a hard curfew.
8. Giving the advised lengths back as `--length` makes a possible day with exactly the advised total. That total meets the goal, and is less than a possible day costs uncut. With no step, no one cut could be dropped or made smaller with the goal still met.
9. No cut goes below an event's shortest, or into the past.
10. A given length is cut only if the day can't be possible with all of the given lengths kept. `No cuts can make the day possible` appears only if the day is impossible with every event, given a length or not, as short as its `shortest_minutes` and `--now` allow.
11. A step changes only the advice, which is to the minute at a step of 1 or with none. It never makes a cut smaller, a time to spare larger, or the advised total higher.

## Other rules

### Delays
- A delay is in whole minutes from the event's planned start, and is never negative. It pushes the events that follow, once the idle time before them is used up.
- A delay and a push don't add up. An event that's pushed 20 minutes and also delayed 30 starts 30 minutes late.
- A delay or a longer event can lower the bill, as when a vendor's first event moves nearer to their last in `bill`, or two spans become one and are rounded once.
- Free slack ends at the first delay that costs more than the plan, even if a longer one doesn't.

### Charges
- A contract has one allowance of hours for all the events that it names, used up in order of time. Setup, packing up and waiting between events all use it.
- With no `release_gap_minutes`, a vendor's day is one span.
- Late-night rates don't apply to included hours.
- A meal break doesn't stop the clock or move events.
- Packing up may run past the day's hard curfew, since a contract can have its own.
- Ending exactly at a curfew, at the end of the included time or as a meal break falls due costs nothing.
- A span of no minutes is on the clock, so it brings a curfew fee if it's after the fee's time and before 06:00.
- A rate or a fee at exactly 06:00 lasts until 06:00 on the next day.
- Prebooking is weighed for one vendor and one hour at a time. It isn't advised on a tie, and `late` never advises it.

### A late day
- The limit of a week doesn't end a time to spare.
- Whether an event is over goes by the day with its delays and lengths, before any cuts. A cut may end an event exactly at `--now`.
- A `--length` may be below the event's `shortest_minutes`, and is then never cut. One that equals the planned length still counts as given.
- The minutes that rounding a cut gains aren't given back to another event.
- `late` refuses bad input, including a day that ends beyond the week, before it looks at any hard curfew.
- No `--length` saves a plan that's impossible as written.

### Input and output
- If `--event`, `--up-to`, `--now` or `--step` is given twice, the last one counts.
- The clock has no daylight saving change. Money is in one currency, with two decimal places.
- Names are matched exactly, and sorted by their bytes, so `Z` comes before `a`.
- In a timeline and in `slack`, events that start together are listed as they were written, except that an event is brought forward if an earlier one waits for it. Cuts are in the order of the times to spare.
- A plan is refused for an unknown field, two late-night rates with one start, or a late-night price below the usual one.
- So that a bill can't overflow, a length or a delay is at most a week, a price is at most 1,000,000,000, and a contract has at most 1,000 curfew fees.
