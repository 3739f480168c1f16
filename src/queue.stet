// A queue that keeps something going for a while when a need isn't met. It gains a minute of
// backlog in each such minute, and works one off in each other minute.
import ./spans { Span, Spans }

pub data Queue {
  overflowing: Spans,  // The need isn't met and the queue is full.
  in_use: Spans,       // It's filling, full or catching up.
}

pub fn run(unmet: Spans, capacity: Size) -> Queue {
  claim every minute: Int {
    if result.overflowing.has(minute) { unmet.has(minute) }
  }

  // It never covers more than its capacity in a row.
  claim every minute: Int {
    if every earlier in minute - capacity..=minute { unmet.has(earlier) } {
      result.overflowing.has(minute)
    }
  }

  var overflowing = Spans.empty(), in_use = Spans.empty(), empty_at = Int.min_value()
  for i, span in unmet.all {
    invariant empty_at <= if i == 0 { Int.min_value() } else { unmet.all[i - 1].end + capacity }

    backlog = max(empty_at, span.start) - span.start
    full_at = span.start + capacity - backlog
    if full_at < span.end { overflowing.push(Span { start: full_at, end: span.end }) }
    empty_at = span.end + min(backlog + span.end - span.start, capacity)
    if capacity > 0 { in_use.push(Span { start: span.start, end: empty_at }) }
  }

  prove every span in unmet.all {
    every minute in span.start + capacity..span.end { overflowing.has(minute) }
  }

  prove every minute: Int {
    if every earlier in minute - capacity..=minute { unmet.has(earlier) } {
      overflowing.has(minute)
    }
  } by {
    spans.unbroken(unmet, minute - capacity, minute)
  }

  Queue { overflowing, in_use }
}
