// A queue that keeps something going for a while when a need isn't met. It gains a minute of
// backlog in each such minute, and works one off in each other minute.
part proofs/queue

import ./spans { Span, Spans }

pub data Queue {
  overflowing: Spans,  // The need isn't met and the queue is full.
  in_use: Spans,       // It's filling, full or catching up.
}

pub fn run(unmet: Spans, capacity: Size) -> Queue {
  claim every minute: Int {
    result.overflowing.has(minute) == overflows(at => unmet.has(at), capacity, minute)
  }

  claim every minute: Int {
    result.in_use.has(minute) == is_in_use(at => unmet.has(at), capacity, minute)
  }

  // It never covers more than its capacity in a row.
  claim every minute: Int {
    if every earlier in minute - capacity..=minute { unmet.has(earlier) } {
      result.overflowing.has(minute)
    }
  } by {
    fills(at => unmet.has(at), capacity, minute - capacity, minute)
  }

  var overflowing = Spans.empty(), in_use = Spans.empty(), empty_at = Int.min_value()
  spec var done_to = Int.min_value()
  for i, span in unmet.all {
    // The answer is settled up to the end of the last unmet stretch.
    invariant done_to == if i == 0 { Int.min_value() } else { unmet.all[i - 1].end }
    invariant empty_at == done_to + backlog(at => unmet.has(at), capacity, done_to)

    // It never overflows between stretches, but may still be catching up.
    invariant every minute: Int {
      overflowing.has(minute)
        == (minute < done_to and overflows(at => unmet.has(at), capacity, minute))
    }

    invariant every minute: Int {
      in_use.has(minute)
        == if minute < done_to {
          is_in_use(at => unmet.has(at), capacity, minute)
        } else {
          minute < empty_at
        }
    }

    proof drains(at => unmet.has(at), capacity, done_to, span.start)
    proof fills(at => unmet.has(at), capacity, span.start, span.end)
    waiting = max(empty_at, span.start) - span.start
    full_at = span.start + capacity - waiting
    if full_at < span.end { overflowing.push(Span { start: full_at, end: span.end }) }
    empty_at = span.end + min(waiting + span.end - span.start, capacity)
    if capacity > 0 { in_use.push(Span { start: span.start, end: empty_at }) }
    spec done_to = span.end
  }

  proof drains(at => unmet.has(at), capacity, done_to, Int.max_value())
  Queue { overflowing, in_use }
}

// The rest says, a minute at a time, what `run` is held to.

// What's waiting as this minute begins. Nothing but service ever empties the queue.
pub spec fn backlog(is_unmet: fn(Int) -> Bool, capacity: Size, minute: Int) -> Int {
  decreases minute - Int.min_value()
  claim 0 <= result <= capacity

  if minute <= Int.min_value() { return 0 }
  before = backlog(is_unmet, capacity, minute - 1)
  if is_unmet(minute - 1) { min(before + 1, capacity) } else { max(before - 1, 0) }
}

pub spec fn overflows(is_unmet: fn(Int) -> Bool, capacity: Size, minute: Int) -> Bool {
  is_unmet(minute) and backlog(is_unmet, capacity, minute) == capacity
}

pub spec fn is_in_use(is_unmet: fn(Int) -> Bool, capacity: Size, minute: Int) -> Bool {
  backlog(is_unmet, capacity, minute) > 0 or (is_unmet(minute) and capacity > 0)
}
