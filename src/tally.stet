// Finds the stretch of time, of a budget's length, in which a function is stopped the most.
//
// A stretch may begin at any minute, but few need trying. One that begins while the function is
// running loses nothing by beginning later, and one that begins partway through a stop loses
// nothing by beginning sooner.
part proofs/tally

import ./spans { Span, Spans }

// It's worked out once for a function's stops, since thousands of plans may be judged by it.
pub data Tally {
  length: Int,
  counts: List<Int>,  // The stopped minutes of the stretch that begins with each stop.
  highest: Int,       // No stretch has more.
}

pub fn Tally.new(stopped: Spans, length: Int) -> Tally {
  require length > 0
  claim result.length == length and result.is_of(stopped)

  // `total` has the whole of each stop that begins in the stretch, which is those before `next`.
  var counts = List<Int>(), highest = 0, next = 0, total = 0
  for i, stop in stopped.all {
    invariant if next > i { stopped.all[next - 1].start < stopped.all[i].start + length }

    end = stop.start + length
    while next < stopped.all.size and stopped.all[next].start < end {
      invariant i <= next <= stopped.all.size and total == whole_stops(stopped, i, next)

      total += stopped.all[next].end - stopped.all[next].start
      next += 1
    }

    proof count_is_sum(stopped, i, next, end)
    count = total - max(stopped.all[next - 1].end - end, 0)
    counts.push(count)
    highest = max(highest, count)
    total -= stop.end - stop.start
  }

  Tally { length, counts, highest }
}

// `during` goes from a stretch's first stopped minute to the end of its last.
pub data Peak { minutes: Int, during: Span }

// Of the stretches that have one of the window's stopped minutes, finds the earliest with the most.
pub fn Tally.peak(self, stopped: Spans, window: Span) -> Peak? {
  proved require @is_of(stopped)
  claim (result?.minutes else 0) == most_stopped(stopped, @length, window.start, window.end)

  first = try stopped.touching(window).first()
  earliest = max(first.start, window.start) - @length + 1
  var start = earliest, most = 0
  if stopped.span_at(earliest) is not none {
    most = stopped.minutes_in(Span { start, end: start + @length })
  }

  from = stopped.all.partition_point(stop => stop.start <= earliest)
  for i in from..stopped.all.partition_point(stop => stop.start < window.end) {
    invariant every tried in from..i { @counts[tried] <= most }
    invariant most >= 0
      and if stopped.has(earliest) { stopped.count_in(earliest, earliest + @length) <= most }
    invariant most == 0
      or (most == stopped.count_in(start, start + @length)
        and is_counted(stopped, @length, window.start, window.end, start))

    if @counts[i] > most {
      start = stopped.all[i].start
      most = @counts[i]
    }
  }

  proof bounds_all(most, stopped, @length, earliest, window.end)
  end = start + @length
  last = stopped.touching(Span { start, end }).last() else panic("it begins with a stopped minute")
  Peak { minutes: most, during: Span { start, end: min(last.end, end) } }
}

// The rest says, a minute at a time, what the functions above are held to.

pub spec fn Tally.is_of(self, stopped: Spans) -> Bool {
  @length > 0 and @highest >= 0 and @counts.size == stopped.all.size and every i, count in @counts {
    count == count_from(stopped, i, @length) and count <= @highest
  }
}

spec fn count_from(stopped: Spans, i: Int, length: Int) -> Int {
  stop = stopped.all.get(i) else return 0
  stopped.count_in(stop.start, stop.start + length)
}

// The most stopped minutes in any stretch that has one of those from `first` up to `end`.
pub spec fn most_stopped(stopped: Spans, length: Int, first: Int, end: Int) -> Int {
  most_before(stopped, length, first, end, end)
}

// The same, of the stretches that begin before `limit`.
spec fn most_before(stopped: Spans, length: Int, first: Int, end: Int, limit: Int) -> Int {
  decreases limit - first + length
  claim result >= 0
  claim every start in first - length..limit {
    if is_counted(stopped, length, first, end, start) {
      stopped.count_in(start, start + length) <= result
    }
  }

  claim result == 0 or any start in first - length..limit {
    is_counted(stopped, length, first, end, start)
      and stopped.count_in(start, start + length) == result
  }

  start = limit - 1
  if start + length <= first { return 0 }
  most = most_before(stopped, length, first, end, start)
  if not is_counted(stopped, length, first, end, start) { return most }
  max(most, stopped.count_in(start, start + length))
}

pub spec fn is_counted(stopped: Spans, length: Int, first: Int, end: Int, start: Int) -> Bool {
  any minute in first..end { stopped.has(minute) and start <= minute < start + length }
}
