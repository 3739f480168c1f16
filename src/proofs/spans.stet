part of spans

pub proof fn count_step(set: Spans, from: Int, gap_start: Int, start: Int, end: Int) {
  require from <= gap_start <= start <= end
  require every minute in gap_start..start { not set.has(minute) }
  require every minute in start..end { set.has(minute) }
  claim set.count_in(from, end) == set.count_in(from, gap_start) + end - start

  prove set.count_in(gap_start, start) == 0
}

// Minutes in a row are all in the same span.
proof fn unbroken(set: Spans, first: Int, last: Int) {
  require first <= last, every minute in first..=last { set.has(minute) }
  claim any span in set.all { span.start <= first and last < span.end }

  prove every span in set.all { not set.has(span.start - 1) }
}
