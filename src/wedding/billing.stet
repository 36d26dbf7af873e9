// Works out one vendor's spans and cost, from their contract and the times of their events.

pub module

import ./contract { Contract }
import ./spans { are_separate, continuous_spans }
import ./units { Money, Span }

// One continuous span of a vendor's work. Its overtime is at its end.
pub data Shift { span: Span, overtime_minutes: Int, overtime_blocks: Int }

pub data Invoice { shifts: List<Shift>, base: Money, overtime: Money }

pub fn Invoice.total(self) -> Money { @base + @overtime }

// Prices a contract whose events happen at `event_times`.
pub fn invoice(contract: Contract, event_times: [Span]) -> Invoice {
  spec block = contract.overtime.block_minutes

  // There's one shift for each continuous span, and it's billed for the fewest blocks that cover
  // its overtime.
  claim are_separate(result.shifts.map(shift => shift.span), contract.release_gap_minutes)
  claim every shift in result.shifts {
    (shift.overtime_blocks - 1) * block < shift.overtime_minutes <= shift.overtime_blocks * block
  }

  claim result.overtime
    == contract.overtime.block_price * result.shifts.sum(shift => shift.overtime_blocks)

  // Before it's rounded, overtime is just the time worked beyond what's included.
  claim result.shifts.sum(shift => shift.overtime_minutes) == max(
    0,
    result.shifts.sum(shift => shift.span.end - shift.span.start) - contract.included_minutes,
  )

  duties = event_times.map(time => Span {
    start: time.start - contract.setup_minutes,
    end: time.end + contract.teardown_minutes,
  })

  shifts = count_overtime(contract, continuous_spans(duties, contract.release_gap_minutes))
  Invoice {
    shifts,
    base: contract.base_price,
    overtime: contract.overtime.block_price * shifts.sum(shift => shift.overtime_blocks),
  }
}

// Spends the included time on the spans in order, and counts what's left of each as overtime.
fn count_overtime(contract: Contract, worked: [Span]) -> List<Shift> {
  claim result.map(shift => shift.span) == worked

  var shifts = List<Shift>(), included_left: Int = contract.included_minutes
  for span in worked {
    spec so_far = shifts.sum(shift => shift.span.end - shift.span.start)

    invariant included_left == max(0, contract.included_minutes - so_far)
    invariant shifts.sum(shift => shift.overtime_minutes)
      == max(0, so_far - contract.included_minutes)

    included = min(included_left, span.minutes())
    included_left -= included
    overtime_minutes = span.minutes() - included
    overtime_blocks = overtime_minutes.ceil_div(contract.overtime.block_minutes)
    shifts.push(Shift { span, overtime_minutes, overtime_blocks })
  }

  shifts
}
