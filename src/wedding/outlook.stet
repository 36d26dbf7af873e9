// Shows what each delay to one event would do to the bill.
//
// A bill can fall as a delay grows, and then rise again, since a vendor's first event may move
// too, and spans split and join. So every minute is priced, and a binary search would be wrong.

pub module

part proofs/outlook

import ./billing { Charge }
import ./plan { Plan }
import ./prebooking { Window, are_in_order, is_in_a_window, windows }
import ./quote { Bill, Breach, Outcome, quote }
import ./timeline { Delay, Event, EventId, is_schedule, may_start }
import ./units { Minutes, Money, Span }

pub data Outlook {
  up_to: Minutes,   // The longest delay that was asked about.
  free_slack: Int,  // If this equals `up_to`, there may be more.
  jumps: List<Jump>,
  cutoff: Cutoff?,
  prebooking: List<List<Window>>,  // For each booking, when another hour would be cheaper.
}

// A delay whose total differs from that of one minute less.
pub data Jump { delay: Int, total: Money, changes: List<Change> }

pub data Change { vendor: Text, charge: Charge, amount: Money }

// The shortest delay that passes a hard curfew.
pub data Cutoff { delay: Int, breaches: List<Breach> }

// The day passes a hard curfew even with no delay.
pub data Impossible { breaches: List<Breach> }

fn outcome_after(plan: Plan, event: EventId, delay: Minutes) -> Outcome {
  quote(plan, [Delay { event, minutes: delay }]).outcome
}

// The bill if this event is delayed, or none if the day would be impossible.
pub fn bill_after(plan: Plan, event: EventId, delay: Minutes) -> Bill? {
  // The claims below rest on this function, and the code shares `outcome_after` with it.
  claim match quote(plan, [Delay { event, minutes: delay }]).outcome {
    :possible(priced) => result == priced
    :impossible(_) => result is none
  }

  if outcome_after(plan, event, delay) is :possible(bill) { bill } else { none }
}

pub spec fn is_free(plan: Plan, event: EventId, delay: Minutes) -> Bool {
  bill_after(plan, event, 0) is some(planned)
    and bill_after(plan, event, delay) is some(delayed)
    and delayed.total <= planned.total
}

pub spec fn is_jump(plan: Plan, event: EventId, delay: Minutes) -> Bool {
  delay > 0
    and bill_after(plan, event, delay - 1) is some(before)
    and bill_after(plan, event, delay) is some(after)
    and after.total != before.total
}

// What prebooking another hour for the booking at `at` saves. `quote` claims that each of a bill's
// savings is that contract's `prebooking.saving`.
pub spec fn saving_after(plan: Plan, event: EventId, delay: Minutes, at: Int) -> Money? {
  bill = try bill_after(plan, event, delay)
  try bill.prebooking_savings.get(at)
}

// The longest delay that was priced.
pub spec fn Outlook.last_possible(self) -> Int {
  if @cutoff is some(cutoff) { cutoff.delay - 1 } else { @up_to }
}

pub fn outlook(plan: Plan, event: EventId, up_to: Minutes) -> Outlook fails Impossible {
  require event < plan.events.size

  // It covers every delay as far as `up_to`, or the first that's impossible.
  claim fails == (bill_after(plan, event, 0) is none)
  claim if succeeds { 0 <= result.free_slack <= result.last_possible() <= up_to }
  claim if succeeds { result.up_to == up_to }
  claim if succeeds and result.last_possible() < up_to {
    bill_after(plan, event, result.last_possible() + 1) is none
  }

  // Every delay before the cutoff is possible. Every one from there on is impossible, even beyond
  // `up_to`.
  claim if succeeds {
    every delay in 0..=result.last_possible() { bill_after(plan, event, delay) is not none }
  }

  claim if succeeds and result.cutoff is some(first) {
    first.delay <= up_to and outcome_after(plan, event, first.delay) == :impossible(first.breaches)
  }

  claim if succeeds and result.cutoff is some(first) {
    every delay: Minutes {
      delay < first.delay or bill_after(plan, event, delay) is none
    }
  }

  // No delay within the free slack raises the bill or passes a hard curfew, and one more minute
  // does.
  claim if succeeds {
    every delay in 0..=result.free_slack { is_free(plan, event, delay) }
  }

  claim if succeeds and result.free_slack < up_to {
    not is_free(plan, event, result.free_slack + 1)
  }

  // The jumps are all the delays at which the total changes, and no others.
  claim if succeeds {
    every delay in 1..=result.last_possible() {
      if is_jump(plan, event, delay) {
        any jump in result.jumps { jump.delay == delay }
      }
    }
  }

  claim if succeeds {
    every jump in result.jumps {
      0 < jump.delay <= up_to
        and is_jump(plan, event, jump.delay)
        and bill_after(plan, event, jump.delay)?.total == jump.total
    }
  }

  claim if succeeds {
    every at in 1..result.jumps.size { result.jumps[at - 1].delay < result.jumps[at].delay }
  }

  // Each vendor's prebooking is advised once at every delay where it's cheaper, with what it saves
  // there, and at no other.
  claim if succeeds {
    result.prebooking.size == plan.bookings.size
      and every runs in result.prebooking { are_in_order(runs) }
  }

  claim if succeeds {
    every at, runs in result.prebooking {
      every delay in 0..=result.last_possible() {
        saving_after(plan, event, delay, at) is none or is_in_a_window(delay, runs)
      }
    }
  }

  claim if succeeds {
    every at, runs in result.prebooking {
      every run in runs {
        0 <= run.first_delay <= run.last_delay <= result.last_possible()
          and every delay in run.first_delay..=run.last_delay {
            saving_after(plan, event, delay, at) == run.saving
          }
      }
    }
  }

  (bills, cutoff) = bills_by_delay(plan, event, up_to)
  if cutoff is some(first) and first.delay == 0 { fail Impossible { breaches: first.breaches } }
  prebooking = List.filled_by(
    plan.bookings.size,
    at => windows(bills.map(bill => bill.prebooking_savings[at])),
  )
  Outlook { up_to, free_slack: free_slack(bills), jumps: jumps(bills), cutoff, prebooking }
}

// What an outlook keeps of each bill. Keeping every span for every delay could take gigabytes.
type BillSummary {
  total: Money,
  prebooking_savings: List<Money?>,
  changes: List<Change>,  // Why the total differs from that of one minute less, if it does.
}

// Sums up the bill for each delay from 0. It stops at the first that's impossible, since a longer
// delay never brings an event forward.
fn bills_by_delay(plan: Plan, event: EventId, up_to: Minutes) -> (List<BillSummary>, Cutoff?) {
  proved require event < plan.events.size

  claim result.0.size <= up_to + 1
  claim every delay, summary in result.0 {
    bill_after(plan, event, delay) is some(bill)
      and summary.total == bill.total
      and summary.prebooking_savings == bill.prebooking_savings
  }

  claim match result.1 {
    some(cutoff) => cutoff.delay == result.0.size
      and cutoff.delay <= up_to
      and bill_after(plan, event, cutoff.delay) is none
      and outcome_after(plan, event, cutoff.delay) == :impossible(cutoff.breaches)
      and every delay: Minutes {
        delay < cutoff.delay or bill_after(plan, event, delay) is none
      }
    none => result.0.size == up_to + 1
  }

  var bills = List<BillSummary>(), previous: Bill? = none
  for delay in 0..up_to + 1 {
    match take outcome_after(plan, event, delay) {
      :possible(bill) => {
        bills.push(BillSummary {
          total: bill.total,
          prebooking_savings: bill.prebooking_savings,
          changes: if previous is some(before) and before.total != bill.total {
            changes(plan, before, bill)
          } else {
            []
          },
        })

        previous = bill
      }
      :impossible(breaches) => {
        prove every longer: Minutes {
          if longer >= delay { bill_after(plan, event, longer) is none }
        } by {
          stays_impossible(plan, event, delay, longer)
        }

        return (bills, Cutoff { delay, breaches })
      }
    }
  }

  (bills, none)
}

fn free_slack(bills: [BillSummary]) -> Int {
  first_rise = bills.find_where(bill => bill.total > bills[0].total) else bills.size
  first_rise - 1
}

fn jumps(bills: [BillSummary]) -> List<Jump> {
  claim every jump in result {
    0 < jump.delay < bills.size
      and jump.total == bills[jump.delay].total
      and jump.total != bills[jump.delay - 1].total
  }

  claim every delay in 1..bills.size {
    bills[delay].total == bills[delay - 1].total or any jump in result { jump.delay == delay }
  }

  claim every at in 1..result.size { result[at - 1].delay < result[at].delay }

  var found = List<Jump>()
  for delay in 1..bills.size {
    before = bills[delay - 1]
    after = bills[delay]
    if after.total != before.total {
      found.push(Jump { delay, total: after.total, changes: after.changes })
    }
  }

  found
}

fn changes(plan: Plan, before: Bill, after: Bill) -> List<Change> {
  var found = List<Change>()
  for at, booking in plan.bookings {
    for charge in Charge.all {
      amount = after.invoices[at].amount(charge) - before.invoices[at].amount(charge)
      if amount != 0 {
        found.push(Change { vendor: booking.contract.vendor, charge, amount })
      }
    }
  }

  found
}
