// Why it's enough to try the first stretch, and those that begin with a stop.
part of tally

// No stretch has more than `most` that begins with a stop after `first` and before `end`, nor the
// one at `first` if that minute is stopped.
spec fn bounds_those_tried(most: Int, stopped: Spans, length: Int, first: Int, end: Int) -> Bool {
  (not stopped.has(first) or stopped.count_in(first, first + length) <= most)
    and every stop in stopped.all {
      if first < stop.start < end { stopped.count_in(stop.start, stop.start + length) <= most }
    }
}

proof fn bounds_all(most: Int, stopped: Spans, length: Int, first: Int, end: Int) {
  require length > 0, bounds_those_tried(most, stopped, length, first, end)
  claim every start in first..end {
    every minute in start..end {
      if stopped.has(minute) { stopped.count_in(start, start + length) <= most }
    }
  } by {
    later_is_no_worse(most, stopped, length, first, end, start, minute)
  }
}

proof fn later_is_no_worse(
  most: Int,
  stopped: Spans,
  length: Int,
  first: Int,
  end: Int,
  start: Int,
  minute: Int,
) {
  require length > 0, bounds_those_tried(most, stopped, length, first, end)
  require first <= start <= minute < end, stopped.has(minute)
  decreases minute - start
  claim stopped.count_in(start, start + length) <= most

  if stopped.has(start) {
    sooner_is_no_worse(most, stopped, length, first, end, start)
  } else {
    later_is_no_worse(most, stopped, length, first, end, start + 1, minute)
  }
}

proof fn sooner_is_no_worse(
  most: Int,
  stopped: Spans,
  length: Int,
  first: Int,
  end: Int,
  start: Int,
) {
  require length > 0, bounds_those_tried(most, stopped, length, first, end)
  require first <= start < end, stopped.has(start)
  decreases start - first
  claim stopped.count_in(start, start + length) <= most

  if start > first and stopped.has(start - 1) {
    sooner_is_no_worse(most, stopped, length, first, end, start - 1)
  }
}

pub proof fn highest_bounds_all(tally: Tally, stopped: Spans, first: Int, end: Int) {
  require tally.is_of(stopped)
  claim most_stopped(stopped, tally.length, first, end) <= tally.highest

  bounds_all(tally.highest, stopped, tally.length, Int.min_value() - tally.length, end)
}

// The minutes of the stops from position `first` up to `end`.
spec fn whole_stops(stopped: Spans, first: Int, end: Int) -> Int {
  if not (0 <= first <= end <= stopped.all.size) { return 0 }
  stopped.all[first..end].sum(stop => stop.end - stop.start)
}

// The stops from `first` up to `next` are those that begin before the minute `end`.
proof fn count_is_sum(stopped: Spans, first: Int, next: Int, end: Int) {
  require 0 <= first < next <= stopped.all.size, stopped.all[next - 1].start < end
  require next == stopped.all.size or end <= stopped.all[next].start
  decreases next
  claim stopped.count_in(stopped.all[first].start, end)
    == whole_stops(stopped, first, next) - max(stopped.all[next - 1].end - end, 0)

  (from, last) = (stopped.all[first].start, stopped.all[next - 1])
  if first < next - 1 { count_is_sum(stopped, first, next - 1, last.start) }
  spans.count_step(stopped, from, last.start, last.start, min(last.end, end))
  spans.count_step(stopped, from, min(last.end, end), end, end)
}

// Only the stops within a stretch's length of the window make a difference.
pub proof fn same_most(a: Spans, b: Spans, length: Size, first: Int, end: Int) {
  require every minute in first - length..end + length { a.has(minute) == b.has(minute) }
  claim most_stopped(a, length, first, end) == most_stopped(b, length, first, end)

  same_most_before(a, b, length, first, end, end)
}

proof fn same_most_before(a: Spans, b: Spans, length: Size, first: Int, end: Int, limit: Int) {
  require limit <= end
  require every minute in first - length..end + length { a.has(minute) == b.has(minute) }
  decreases limit - first + length
  claim most_before(a, length, first, end, limit) == most_before(b, length, first, end, limit)

  start = limit - 1
  if start + length > first { same_most_before(a, b, length, first, end, start) }
}
