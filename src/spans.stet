// Sets of minutes, kept as spans, so that a month's outage costs no more to judge than a minute's.
// A minute is counted from the start of 1970, UTC.
part proofs/spans

// The minutes from `start` up to, but not including, `end`.
pub data Span { start: Int, end: Int } where start < end

pub fn Span.has(self, minute: Int) -> Bool { @start <= minute < @end }

pub fn Span.overlaps(self, other: Span) -> Bool { @start < other.end and other.start < @end }

// The shortest span that has both.
pub fn Span.hull(self, other: Span) -> Span {
  Span { start: min(@start, other.start), end: max(@end, other.end) }
}

// The spans are in order, with a gap between each two, so each is a whole unbroken stretch.
pub type Spans { pub readonly all: List<Span> = [] }
  claim every i in 0..@all.size {
    every j in i + 1..@all.size { @all[i].end < @all[j].start }
  }

pub fn Spans.empty() -> Spans {
  claim every minute: Int { not result.has(minute) }

  Spans {}
}

pub fn Spans.of(span: Span) -> Spans {
  claim every minute: Int { result.has(minute) == span.has(minute) }

  Spans { all: [span] }
}

pub fn Spans.of_all(spans: [Span]) -> Spans {
  claim every minute: Int {
    result.has(minute) == any span in spans { span.has(minute) }
  }

  var set = Spans {}
  sorted = spans.sorted_by(each => each.start)
  for done, span in sorted {
    invariant every minute: Int {
      set.has(minute) == any i in 0..done { sorted[i].has(minute) }
    }

    set.push(span)
  }

  set
}

pub spec fn Spans.has(self, minute: Int) -> Bool {
  any span in @all { span.start <= minute < span.end }
}

pub fn Spans.is_empty(self) -> Bool { @all.is_empty() }

pub fn Spans.size(self) -> Int { @all.sum(span => span.end - span.start) }

// The unbroken stretch that has this minute.
pub fn Spans.span_at(self, minute: Int) -> Span? {
  claim (result is not none) == @has(minute)
  claim if result is some(span) {
    span.start == @last_gap(minute) + 1 and span.end == @next_gap(minute)
  }

  span = try @all.get(@all.partition_point(each => each.end <= minute))
  if span.has(minute) { span } else { none }
}

// The first minute, from this one on, that isn't in the set.
pub spec fn Spans.next_gap(self, minute: Int) -> Int {
  decreases Int.max_value() - minute
  claim result >= minute and not @has(result)
  claim every between in minute..result { @has(between) }

  if @has(minute) { @next_gap(minute + 1) } else { minute }
}

// The last minute, up to this one, that isn't in the set.
pub spec fn Spans.last_gap(self, minute: Int) -> Int {
  decreases minute - Int.min_value() + 1
  claim result <= minute and not @has(result)
  claim every between in result + 1..=minute { @has(between) }

  if @has(minute) { @last_gap(minute - 1) } else { minute }
}

// How many of the window's minutes are in the set.
pub fn Spans.minutes_in(self, window: Span) -> Int {
  claim result == @count_in(window.start, window.end)

  near = @touching(window)
  var total = 0
  spec var counted_to = window.start
  for i, span in near {
    invariant counted_to
      == if i == 0 { window.start } else { min(max(near[i - 1].end, window.start), window.end) }
    invariant total == @count_in(window.start, counted_to)

    start = span.start.clamp(window.start, window.end)
    end = span.end.clamp(window.start, window.end)
    proof count_step(self, window.start, counted_to, start, end)
    spec counted_to = end
    total += end - start
  }

  proof count_step(self, window.start, counted_to, window.end, window.end)
  total
}

pub fn Spans.within(self, window: Span) -> Spans {
  claim every minute: Int { result.has(minute) == (@has(minute) and window.has(minute)) }

  Spans { all: @touching(window) }.intersection(Spans.of(window))
}

// The spans that overlap the window, found without going through the rest.
pub fn Spans.touching(self, window: Span) -> [Span] {
  claim every i in 0..result.size {
    every j in i + 1..result.size { result[i].end < result[j].start }
  }

  claim every minute in window.start..window.end {
    @has(minute) == any span in result { span.has(minute) }
  }

  first = @all.partition_point(span => span.end <= window.start)
  @all[first..@all.partition_point(span => span.start < window.end)]
}

pub spec fn Spans.count_in(self, start: Int, end: Int) -> Int {
  range_list(start, end).count(minute => @has(minute))
}

// Adds a span that starts no earlier than any that's here.
pub fn Spans.push(edit self, span: Span) {
  proved require every earlier in @all { earlier.start <= span.start }
  claim every minute: Int { @has(minute) == ((old self).has(minute) or span.has(minute)) }
  claim every each in @all { each.start <= span.start }

  if @all.last() is some(last) and span.start <= last.end {
    @all[@all.size - 1] = Span { start: last.start, end: max(last.end, span.end) }
  } else {
    @all.push(span)
  }
}

pub fn Spans.union(self, other: Spans) -> Spans {
  claim every minute: Int { result.has(minute) == (@has(minute) or other.has(minute)) }

  var joined = Spans {}, i = 0, j = 0
  while i < @all.size or j < other.all.size {
    if j == other.all.size or (i < @all.size and @all[i].start <= other.all[j].start) {
      joined.push(@all[i])
      i += 1
    } else {
      joined.push(other.all[j])
      j += 1
    }
  }

  joined
}

pub fn Spans.intersection(self, other: Spans) -> Spans {
  claim every minute: Int { result.has(minute) == (@has(minute) and other.has(minute)) }

  var common = Spans {}, i = 0, j = 0
  while i < @all.size and j < other.all.size {
    invariant if i < @all.size and j < other.all.size {
      every span in common.all { span.start <= max(@all[i].start, other.all[j].start) }
    }

    invariant every minute: Int {
      (@has(minute) and other.has(minute))
        == (common.has(minute) or (has_from(@all, i, minute) and has_from(other.all, j, minute)))
    }

    (a, b) = (@all[i], other.all[j])
    if a.overlaps(b) {
      common.push(Span { start: max(a.start, b.start), end: min(a.end, b.end) })
    }

    if a.end <= b.end { i += 1 } else { j += 1 }
  }

  common
}

pub fn Spans.without(self, other: Spans) -> Spans {
  claim every minute: Int {
    result.has(minute) == (@has(minute) and not other.has(minute))
  }

  @intersection(other.gaps())
}

// This set outside the window, and the other inside it.
pub fn Spans.spliced(self, window: Span, other: Spans) -> Spans {
  claim every minute: Int {
    result.has(minute) == if window.has(minute) { other.has(minute) } else { @has(minute) }
  }

  @without(Spans.of(window)).union(other.within(window))
}

// The minutes that are in just one of the two sets.
pub fn Spans.differences(self, other: Spans) -> Spans {
  claim every minute: Int { result.has(minute) == (@has(minute) != other.has(minute)) }

  @without(other).union(other.without(self))
}

// Every minute that isn't in the set, apart from the last that an Int can hold.
fn Spans.gaps(self) -> Spans {
  claim every minute: Int {
    result.has(minute) == (minute < Int.max_value() and not @has(minute))
  }

  var gaps = Spans {}, start = Int.min_value()
  for i, span in @all {
    invariant start == if i == 0 { Int.min_value() } else { @all[i - 1].end }
    invariant every minute: Int { gaps.has(minute) == (minute < start and not @has(minute)) }

    if start < span.start { gaps.push(Span { start, end: span.start }) }
    start = span.end
  }

  if start < Int.max_value() { gaps.push(Span { start, end: Int.max_value() }) }
  gaps
}

// What's left when each stretch loses its first `delay` minutes.
pub fn Spans.after_first(self, delay: Size) -> Spans {
  claim every minute: Int {
    result.has(minute) == every earlier in minute - delay..=minute { @has(earlier) }
  }

  var rest = Spans {}
  for span in @all {
    if span.start + delay < span.end {
      rest.push(Span { start: span.start + delay, end: span.end })
    }
  }

  prove every span in @all {
    every minute in span.start + delay..span.end { rest.has(minute) }
  }

  prove every minute: Int {
    if every earlier in minute - delay..=minute { @has(earlier) } { rest.has(minute) }
  } by {
    unbroken(self, minute - delay, minute)
  }

  rest
}

// The minutes that are in more than `limit` of the sets.
pub fn in_more_than(limit: Size, sets: [Spans]) -> Spans {
  claim every minute: Int {
    result.has(minute) == (sets.count(set => set.has(minute)) > limit)
  }

  // levels[n] has the minutes that are in more than n of the sets so far.
  var levels = List.filled(limit + 1, Spans.empty())
  for done, set in sets {
    invariant levels.size == limit + 1
    invariant every n in 0..=limit {
      every minute: Int {
        levels[n].has(minute) == (sets[..done].count(each => each.has(minute)) > n)
      }
    }

    if not set.is_empty() { levels = raised(levels, set) }
  }

  levels[limit]
}

fn raised(levels: [Spans], set: Spans) -> List<Spans> {
  claim result.size == levels.size
  claim every n in 0..levels.size {
    every minute: Int {
      result[n].has(minute)
        == (levels[n].has(minute) or (set.has(minute) and (n == 0 or levels[n - 1].has(minute))))
    }
  }

  var next = List<Spans>()
  for n, level in levels {
    next.push(if n == 0 { level.union(set) } else { level.union(levels[n - 1].intersection(set)) })
  }

  next
}

spec fn has_from(spans: [Span], first: Int, minute: Int) -> Bool {
  any i in 0..spans.size { i >= first and spans[i].start <= minute < spans[i].end }
}
