// Keeps a vendor on the clock from the times at which they were told to arrive.

part proofs/call_times

import ./billing { are_spans_of, invoice, spans_of }
import ./contract { Contract }
import ./spans { are_separate, separate_spans_are_in_order }
import ./units { Span }

// Whether a span holds an event, along with its setup and packing up.
pub spec fn holds(span: Span, contract: Contract, event: Span) -> Bool {
  span.start <= event.start - contract.setup_minutes
    and event.end + contract.teardown_minutes <= span.end
}

// Returns the times to bill a vendor for, if their events were `planned` but happen at `actual`.
// Each event is stretched back to the first start in its planned span. So that span keeps its call
// time and can't split, and `invoice` joins it to others by the usual rule.
pub fn held_times(contract: Contract, planned: [Span], actual: [Span]) -> List<Span> {
  require planned.size == actual.size
  require every at, time in planned { time.start <= actual[at].start }

  claim result.size == planned.size and every at, time in planned {
    result[at].end == actual[at].end and any span in spans_of(contract, planned) {
      holds(span, contract, time) and result[at].start - contract.setup_minutes == span.start
    }
  }

  spans = spans_of(contract, planned)
  proof separate_spans_are_in_order(spans, contract.release_gap_minutes)
  List.filled_by(planned.size, at => Span {
    start: call_time(spans, planned[at]) + contract.setup_minutes,
    end: actual[at].end,
  })
}

// Whether the `billed` spans run from each call time until the vendor has packed up after that
// span's events, without a break, and none begins at any other time.
pub spec fn keep_call_times(
  billed: [Span],
  called: [Span],
  contract: Contract,
  planned: [Span],
  actual: [Span],
) -> Bool {
  cover_each_call = every at, time in planned {
    every call in called {
      not holds(call, contract, time) or any span in billed {
        span.start <= call.start and holds(span, contract, actual[at])
      }
    }
  }

  cover_each_call and every span in billed {
    any call in called { span.start == call.start }
  }
}

pub proof fn vendor_is_billed_from_call_times(contract: Contract, planned: [Span], actual: [Span]) {
  require planned.size == actual.size
  require every at, time in planned { time.start <= actual[at].start }

  claim if spans_of(contract, planned) returns called
      and held_times(contract, planned, actual) returns held
      and invoice(contract, held) returns billed {
    keep_call_times(billed.shifts.map(shift => shift.span), called, contract, planned, actual)
  }

  if spans_of(contract, planned) returns called
      and held_times(contract, planned, actual) returns held
      and invoice(contract, held) returns billed {
    held_spans_keep_call_times(
      billed.shifts.map(shift => shift.span),
      called,
      contract,
      planned,
      actual,
      held,
    )
  }
}

// If a vendor's events happen as planned, call times don't change their invoice.
pub proof fn on_time_costs_as_planned(contract: Contract, planned: [Span]) {
  claim if held_times(contract, planned, planned) returns held
      and invoice(contract, held) returns late
      and invoice(contract, planned) returns usual {
    late == usual
  }

  if held_times(contract, planned, planned) returns held
      and spans_of(contract, planned) returns spans
      and spans_of(contract, held) returns late_spans {
    planned_spans_still_fit(contract, planned, spans, held)
    spans_are_unique(spans, late_spans, contract, held, spans.size)
    spans_are_unique(late_spans, spans, contract, held, late_spans.size)
  }
}

// The start of the span that an event is in.
fn call_time(spans: [Span], event: Span) -> Int {
  spans[spans.partition_point(span => span.end < event.end)].start
}
