# Reviews

## 2027-01-08, at 6706ccd

**No bug was found.**

### What was tried
- 40,000 random weddings went through `bill`, `slack` and `late`, and agreed with a model written for this review. It compared totals, exit codes, free slack, jumps, prebooking, time to spare and cuts, with random delays, lengths, steps and times for now. The advised lengths were also given back.
- Those weddings seldom have a shorter day that costs more, so that was tried by hand, with plan R below.
- Bad steps, times and other options. JSON that's empty, cut short, doubled, deeply nested or not UTF-8, or has a repeated or unknown field or an odd number. Names that are empty, or hold `=`, a newline or an escape. A linked file, a full disk, and the program piped into itself.
- The library from another project, with a draft written as JSON and read back, and times for now at the ends of an Int's range.
- Size. With 200 events and 40 vendors, `slack` and `late` each took under half a second. With 1,000 of each, 10 events for each vendor and every minute free, they took 13 s and 23 s.

### For the owner to decide
Each of these follows README.md or NOTES.md, but could cost a planner money. Plan G is the garden example with `shortest_minutes` of 40 for cocktails, 85 for dinner and 120 for the party. Plan R totals 1,150.00, and 1,300.00 with `late --delay photos=15`:

```json
{"events": [{"name": "photos", "at": "15:00", "minutes": 30, "shortest_minutes": 10},
            {"name": "send-off", "at": "15:45", "minutes": 5}],
 "contracts": [
  {"vendor": "car", "events": ["photos", "send-off"], "base_price": 500, "included_minutes": 30,
   "release_gap_minutes": 10, "overtime": {"block_minutes": 30, "block_price": 150}},
  {"vendor": "garden", "events": ["photos"], "base_price": 500, "included_minutes": 42,
   "overtime": {"block_minutes": 30, "block_price": 150}}]}
```

1. **A step can advise a cut that saves nothing.** `late` on R with `--delay photos=15 --step 10` cuts photos by 10, for the same 1,300.00. A cut of 3 or 5 makes it 1,150.00, and nothing says so. With a `hard_curfew` of 15:42 for the garden, the day is impossible, and the step again advises 1,300.00 where 1,150.00 would do. Should cuts be given to the minute whenever rounding misses the goal? NOTES.md asks this too.
2. **`No cuts are advised` can hide a saving.** Give R's photos a `shortest_minutes` of 20. With `--delay photos=15`, no cuts are advised at 1,300.00, since the shortest day costs that too. Yet `--length photos=27` brings it back to the plan's 1,150.00. Should the goal be the plan's total whenever some cuts can reach it?
3. **`--now 10:15` is the morning, even if it's typed at night.** On G with `--delay ceremony=45`, it advises cutting cocktails and dinner, for 21,745.00. At 22:15 both are over, and the advice is to cut the party by 35, for 22,150.00. README.md warns of this for an event's `at`. Should `--now` have to name its day before 13:00, as a curfew does?
4. **An offset from UTC is read as a number of days.** Give G's venue a `hard_curfew` of `23:30+01`, as ISO 8601 writes 23:30 in Paris. It's taken as the next night, so `bill --delay dinner=30` prices the day at 23,600.00. With `23:30`, that day is impossible. Should a day with two digits be refused?
5. **Free slack may not be free on the day, and `slack` doesn't say so.** G's dinner has 10 min of free slack, but `late --delay dinner=10` costs 60.00 more than the plan. Nor does `late` say that time to spare is for one event at a time. On G, portraits have 35 min and the ceremony 10, and using both costs 60.00. Should the output say these things?
6. **A cut isn't always a multiple of the step, and the output doesn't say why.** On G, `--delay ceremony=45 --now 16:45 --step 10` cuts dinner by 15, to its shortest. On R with a `block_price` of 100 for the garden, `--delay photos=15 --step 10` cuts photos by 3, since 10 would cost more than no cut. Both are open questions in NOTES.md.

## 2027-01-08, second review, at 590d8f4

**No bug was found.**

### What was tried
- Every line that `bill`, `slack --event` and `late` print agreed with a new model, on 30,000 random weddings with their events and contracts shuffled. That includes the spans, each charge, the causes of each jump, the breaches and the budget marks. Order was compared only for times to spare and cuts.
- Those weddings had cents, ties, events of no length, gaps near a release gap, and times around 06:00 and at both ends of the week. In 4,140 the total fell with a delay, in 41 the shortest day cost more than the uncut one, and one fell back to unrounded cuts.
- Every field of the garden example was left out, repeated under an escaped name, and set to null, 0, -1 or something empty. An unknown field was added at every depth.
- Prices in quotes, with exponents, with three decimals or beyond 64 bits. Budgets at the total and a cent below it. Odd times, a byte order mark, UTF-16, and a plan with no events.
- Names with a comma, a leading dash, wide characters or a change of direction. A link, a contract's event, a curfew fee or a delay given twice.
- Other kinds of size: `bill` on a chain and a cycle of 100,000 events, and `slack` and `late` on 300 events with every link, on 10,080 late-night rates, and with `--up-to 10080`. Each took under 2 s.

### For the owner to decide
These also follow README.md or NOTES.md, and are numbered on from the first review, which defines plan G.

7. **`No cuts can make the day possible` can appear when a small cut would.** An event that was given a `--length` isn't cut, yet that's how a planner records an overrun, or a cut that was advised earlier. On G, `late --length party=230 --now 22:45` prints that line, though ending the party 5 minutes sooner, an hour from now, makes the day possible. So does `--length dinner=195 --length party=137 --now 21:00`, though a party of 125 is allowed and would do. Should an event that isn't over be cut even so, or the line say that such events were left out?
8. **Time to spare may not be free once the cuts printed below it are made.** It's measured against the uncut total. README.md's own example gives the party 5 min to spare, and 21,745.00 with the cuts. Making the cuts and using those 5 minutes costs 21,805.00. Should the output say so, or give the time to spare with the cuts?
9. **A cut can save nothing, even with no step.** On the plan below, `late --delay party=10` cuts the ride home by 15 and the party by 10, for 1,100.00. Cutting only the party makes the same 1,100.00, and the ride home wasn't late. Six of the random weddings had such a cut. Should a cut be dropped if the goal is met without it?

   ```json
   {"events": [{"name": "ride in", "at": "15:00", "minutes": 60, "shortest_minutes": 45},
               {"name": "ride home", "at": "22:30", "minutes": 45, "shortest_minutes": 30},
               {"name": "party", "at": "23:00", "minutes": 60, "shortest_minutes": 50}],
    "contracts": [
     {"vendor": "shuttle", "events": ["ride in", "ride home"], "base_price": 500,
      "included_minutes": 75, "release_gap_minutes": 60,
      "overtime": {"block_minutes": 30, "block_price": 100,
                   "late_night": [{"from": "23:00", "block_price": 150}]}},
     {"vendor": "band", "events": ["party"], "base_price": 500, "included_minutes": 60,
      "overtime": {"block_minutes": 30, "block_price": 150}}]}
   ```
10. **A second `--delay` can't correct the first downwards.** The longer one counts, while for every other option the last does. On G, `late --delay ceremony=45 --delay ceremony=10` totals 23,720.00 and advises cuts, where a delay of 10 costs nothing. Should the last delay for an event count?
11. **A brunch with no `+1` is put on the wedding night, with no warning.** Take G without the day's hard curfew, and add a brunch of 90 minutes, `at` 10:00 and `after` the ride home. `bill` has it from 23:15 to 00:45+1. Should an event be refused if its links put it many hours past its `at`?
12. **A price of `8.000` is read as 8.00.** Much of Europe writes eight thousand that way. As G's price for the venue, it makes the total 13,753.00, while `8000.005` is refused for having more than two digits after the point. Should three digits be refused even if the last is 0?
