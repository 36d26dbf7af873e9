// Keeps a vendor on the clock from the times at which they were told to arrive.

import ./billing { spans_of }
import ./contract { Contract }
import ./spans { separate_spans_are_in_order }
import ./units { Span }

// Whether a span holds an event, along with its setup and packing up.
pub spec fn holds(span: Span, contract: Contract, event: Span) -> Bool {
  span.start <= event.start - contract.setup_minutes
    and event.end + contract.teardown_minutes <= span.end
}

// Returns the times to bill a vendor for, if their events were `planned` but happen at `actual`.
// Each event is stretched back to the first start in its planned span. So that span keeps its call
// time and can't split, and `invoice` joins it to others by the usual rule.
pub fn held_times(contract: Contract, planned: [Span], actual: [Span]) -> List<Span> {
  require planned.size == actual.size
  require every at, time in planned { time.start <= actual[at].start }

  claim result.size == planned.size and every at, time in planned {
    result[at].end == actual[at].end and any span in spans_of(contract, planned) {
      holds(span, contract, time) and result[at].start - contract.setup_minutes == span.start
    }
  }

  spans = spans_of(contract, planned)
  proof separate_spans_are_in_order(spans, contract.release_gap_minutes)
  List.filled_by(planned.size, at => Span {
    start: call_time(spans, planned[at]) + contract.setup_minutes,
    end: actual[at].end,
  })
}

// The start of the span that an event is in.
fn call_time(spans: [Span], event: Span) -> Int {
  spans[spans.partition_point(span => span.end < event.end)].start
}
