// Joins the times at which a vendor is needed into the continuous spans that they're paid for.

import ./units { PositiveMinutes, Span }

// Whether a vendor goes off the clock between `end` and `start`.
pub spec fn is_released(end: Int, start: Int, release_gap: PositiveMinutes?) -> Bool {
  release_gap is some(gap) and start - end >= gap
}

pub spec fn are_separate(spans: [Span], release_gap: PositiveMinutes?) -> Bool {
  every at in 1..spans.size { is_released(spans[at - 1].end, spans[at].start, release_gap) }
}

pub proof fn separate_spans_are_in_order(spans: [Span], release_gap: PositiveMinutes?) {
  require are_separate(spans, release_gap)

  claim every at, later in spans {
    every earlier in spans[..at] { is_released(earlier.end, later.start, release_gap) }
  }

  if spans.size > 0 {
    separate_spans_are_in_order(spans[..spans.size - 1], release_gap)
  }
}

pub spec fn covers(spans: [Span], duty: Span) -> Bool {
  any span in spans { span.start <= duty.start and duty.end <= span.end }
}

// Whether an earlier duty keeps the vendor on the clock until `start`.
pub spec fn is_kept_on(start: Int, duties: [Span], release_gap: PositiveMinutes?) -> Bool {
  any earlier in duties {
    earlier.start < start and not is_released(earlier.end, start, release_gap)
  }
}

// Returns the spans in order of time. The duties may overlap, and be in any order. The vendor stays
// on the clock between them, unless they'd be idle for at least `release_gap` minutes.
pub fn continuous_spans(duties: [Span], release_gap: PositiveMinutes?) -> List<Span> {
  // Continuous work is never split in two, which would have its overtime rounded up twice.
  claim are_separate(result, release_gap)

  // Nor is a release gap ever paid for.
  claim every duty in duties {
    is_kept_on(duty.start, duties, release_gap) or any span in result { span.start == duty.start }
  }

  // No duty is left out, and no span reaches beyond its duties.
  claim every duty in duties { covers(result, duty) }
  claim every span in result {
    any duty in duties { duty.start == span.start }
  }

  claim every span in result {
    any duty in duties { duty.end == span.end }
  }

  var spans = List<Span>()
  in_order = duties.sorted_by(duty => duty.start)
  for at, duty in in_order {
    invariant every done in in_order[..at] {
      is_kept_on(done.start, duties, release_gap) or any span in spans { span.start == done.start }
    }

    invariant every span in spans {
      any done in in_order[..at] { done.end == span.end }
    }

    spec before = spans
    if edit spans.last() is some(open) and stays_on_clock(duty.start - open.end, release_gap) {
      open.end = max(open.end, duty.end)
    } else {
      spans.push(duty)
    }

    // The last span covers this duty, and spans only grow, so earlier duties stay covered.
    prove spans[spans.size - 1].start <= duty.start and duty.end <= spans[spans.size - 1].end
    prove every done in in_order[..at] { covers(spans, done) }
    prove every i, span in before { spans[i].start == span.start }
    prove is_kept_on(duty.start, duties, release_gap)
      or any span in spans { span.start == duty.start }
  }

  spans
}

fn stays_on_clock(idle_minutes: Int, release_gap: PositiveMinutes?) -> Bool {
  gap = release_gap else return true
  idle_minutes < gap
}
