// Says when booking another hour in advance beats paying for overtime.

pub module

import ./billing { invoice }
import ./contract { Contract }
import ./units { Money, Span, minutes_per_hour }

// What prebooking another hour would save, or none if it isn't offered or wouldn't be cheaper.
pub fn saving(contract: Contract, event_times: [Span]) -> Money? {
  claim match contract.prebook_hour_price {
    none => result is none
    some(price) => {
      as_booked = invoice(contract, event_times).total()
      prebooked = invoice(contract, event_times, extra_minutes: 60).total() + price
      if prebooked < as_booked {
        result is some(saved) and saved == as_booked - prebooked
      } else {
        result is none
      }
    }
  }

  price = try contract.prebook_hour_price
  longer = invoice(contract, event_times, extra_minutes: minutes_per_hour)
  avoided = invoice(contract, event_times).total() - longer.total()
  if avoided > price { avoided - price } else { none }
}

// A run of delays, including both ends, at each of which prebooking saves the same amount.
pub data Window { first_delay: Int, last_delay: Int, saving: Money }

pub spec fn is_in_a_window(delay: Int, runs: [Window]) -> Bool {
  any run in runs { run.first_delay <= delay <= run.last_delay }
}

pub spec fn are_in_order(runs: [Window]) -> Bool {
  every at in 1..runs.size { runs[at - 1].last_delay < runs[at].first_delay }
}

// Sums up a list that has one vendor's saving at each delay from 0.
pub fn windows(savings: [Money?]) -> List<Window> {
  claim are_in_order(result)
  claim every run in result { 0 <= run.first_delay <= run.last_delay < savings.size }
  claim every run in result {
    every delay in run.first_delay..=run.last_delay { savings[delay] == run.saving }
  }

  claim every delay, saved in savings { saved is none or is_in_a_window(delay, result) }

  var runs = List<Window>()
  for delay, saved in savings {
    amount = saved else continue
    if edit runs.last() is some(run) and run.last_delay == delay - 1 and run.saving == amount {
      run.last_delay = delay
    } else {
      runs.push(Window { first_delay: delay, last_delay: delay, saving: amount })
    }
  }

  runs
}
