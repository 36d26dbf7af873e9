# Notes

## Open questions
SPEC.md is silent on these. Each has the answer that the program gives today, and then the alternative.

- **Do included hours move with their events?** Yes. A vendor's clock starts with the setup for their first event, wherever that falls. So a delay can also lower the bill. Hours could be fixed where they were planned instead. In examples/garden.json, a ceremony that's 31 minutes late would then bring 750 of venue overtime, which isn't charged today.
- **Does a contract have one allowance of hours, or one for each event?** One, for all the events that it names, used up in order of time. Setup, packing up and waiting between events all use it. With one for each, an event's spare time couldn't cover another's.
- **What ends a continuous span?** Only an idle gap that the contract says is long enough to go off the clock. With no such term, a vendor's day is one span. Any idle time could end one instead.
- **What does a block cost if the late-night rate begins partway through it?** The price in force when the block begins. Late-night rates don't apply to included hours. So a block from 22:59 to 23:29 escapes a rate that begins at 23:00. It could be prorated, or cost the higher price.
- **Does a meal break stop the clock or move events?** No. It's a charge that a long span brings. It could be unpaid time that the timeline has to fit in.
- **Whose is a hard curfew?** The day may have one, by which every event ends, and a contract may have one, by which that vendor has packed up. Packing up may run past the day's. So with a day's curfew of 23:00, a vendor who packs up until 23:30 is priced. That day could be impossible instead.
- **Is free slack shared?** No. It's for delaying one event, along with all that it pushes. Two separate delays, each within its own slack, may cost money together. A smaller slack that's safe for all events at once could be reported too.
- **Can an event be moved earlier?** Only by editing the plan. Delays could be negative too.

## Rules that must always hold
1. A delay within an event's reported free slack never raises the bill, and never passes a hard curfew.
2. Overtime is rounded up to each vendor's own block only once per continuous span.
3. A timeline that passes a hard curfew is reported as impossible, whatever the budget. No other timeline is.
4. No event starts before the ones that it follows are over, and none is pushed further than it has to be.
5. Every delay at which the total changes is listed, and no other.
6. Prebooking another hour is advised exactly when it would be cheaper.
7. A vendor never pays a night's fee or late-night price unless they're on the clock during that night.
8. Free slack, the jumps and the prebooking advice agree with the bill, also where a delay carries work past 06:00.

## Other rules
- A delay is in whole minutes, from the event's planned start. It pushes the events that follow, once the idle time before them is used up, and never moves one earlier.
- Delays that meet don't add up. An event that's pushed 20 minutes and also delayed 30 starts 30 minutes late.
- Ending exactly at a curfew, at the end of the included time or as a meal break falls due costs nothing.
- A span of no minutes is on the clock, so it brings a curfew fee if it's after the fee's time and before 06:00.
- A rate or a fee at exactly 06:00 lasts until 06:00 on the next day.
- A fall in the total is a jump too. Free slack ends at the first delay that costs more than the plan, even if a longer one doesn't.
- Prebooking is weighed for one vendor and one hour at a time, and isn't advised on a tie.
- If `--event` or `--up-to` is given twice, the last one counts.
- Times are on one clock, with no time zone or daylight saving change. Money is in one currency, with two decimal places.
- Names are matched exactly. A plan is refused for an unknown field or event, a repeated name, a cycle of links, a contract with no events, two late-night rates with one start, or a late-night price below the usual one.
- So that a bill can't overflow, a plan ends within a week, a length or a delay is at most a week, and a price is at most 1,000,000,000. There may be 1,000 contracts, each with 1,000 curfew fees.
