// Why held times keep each call time, and make no difference to a day that goes as planned.

part of call_times

proof fn held_spans_keep_call_times(
  billed: [Span],
  called: [Span],
  contract: Contract,
  planned: [Span],
  actual: [Span],
  held: [Span],
) {
  require are_separate(called, contract.release_gap_minutes)
    and are_spans_of(billed, contract, held)
  require held.size == planned.size and actual.size == planned.size
  require every at, time in planned {
    time.start <= actual[at].start and held[at].end == actual[at].end and any span in called {
      holds(span, contract, time) and held[at].start - contract.setup_minutes == span.start
    }
  }

  claim keep_call_times(billed, called, contract, planned, actual)

  separate_spans_are_in_order(called, contract.release_gap_minutes)
}

proof fn planned_spans_still_fit(contract: Contract, planned: [Span], spans: [Span], held: [Span]) {
  require are_spans_of(spans, contract, planned)
  require held.size == planned.size and every at, time in planned {
    held[at].end == time.end and any span in spans {
      holds(span, contract, time) and held[at].start - contract.setup_minutes == span.start
    }
  }

  claim are_spans_of(spans, contract, held)

  separate_spans_are_in_order(spans, contract.release_gap_minutes)
}

// Only one list of spans fits some times, so two that do have the same first `count`.
proof fn spans_are_unique(a: [Span], b: [Span], contract: Contract, times: [Span], count: Int) {
  require are_spans_of(a, contract, times) and are_spans_of(b, contract, times)
  require 0 <= count <= a.size

  claim count <= b.size and every at in 0..count { a[at] == b[at] }

  if count > 0 {
    last = count - 1
    spans_are_unique(a, b, contract, times, last)
    separate_spans_are_in_order(a, contract.release_gap_minutes)
    separate_spans_are_in_order(b, contract.release_gap_minutes)

    // Each list has the other's starts, so the next spans begin together, and neither ends later.
    prove last < b.size and a[last].start == b[last].start by {
      start_is_shared(a, b, contract, times, last)
      if last < b.size { start_is_shared(b, a, contract, times, last) }
    }

    ends_no_later(a, b, contract, times, last)
    ends_no_later(b, a, contract, times, last)
  }
}

proof fn start_is_shared(a: [Span], b: [Span], contract: Contract, times: [Span], at: Int) {
  require are_spans_of(a, contract, times) and are_spans_of(b, contract, times)
  require 0 <= at < a.size

  claim any span in b { span.start == a[at].start }

  separate_spans_are_in_order(a, contract.release_gap_minutes)
}

proof fn ends_no_later(a: [Span], b: [Span], contract: Contract, times: [Span], at: Int) {
  require are_spans_of(a, contract, times) and are_spans_of(b, contract, times)
  require 0 <= at < a.size and at < b.size and a[at].start == b[at].start

  claim a[at].end <= b[at].end

  separate_spans_are_in_order(a, contract.release_gap_minutes)
  separate_spans_are_in_order(b, contract.release_gap_minutes)
  if at + 1 < b.size { start_is_shared(b, a, contract, times, at + 1) }
}
