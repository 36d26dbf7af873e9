// Keeps a vendor on the clock from the times at which they were told to arrive.

import ./billing { spans_of }
import ./contract { Contract }
import ./units { Span }

// Returns the times to bill a vendor for, if their events were `planned` but happen at `actual`.
// Each event is stretched back to the first start in its planned span. So that span keeps its call
// time and can't split, and `invoice` joins it to others by the usual rule.
pub fn held_times(contract: Contract, planned: [Span], actual: [Span]) -> List<Span> {
  require planned.size == actual.size
  require every at, time in planned { time.start <= actual[at].start }

  spans = spans_of(contract, planned)
  List.filled_by(planned.size, at => Span {
    start: call_time(spans, planned[at]) + contract.setup_minutes,
    end: actual[at].end,
  })
}

// The start of the span that an event is in.
fn call_time(spans: [Span], event: Span) -> Int {
  spans[spans.partition_point(span => span.end < event.end)].start
}
