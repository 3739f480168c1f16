part of queue

// Short outages in a row don't each get a fresh buffer. Over any stretch of time, a queue covers no
// more than its capacity, and a minute for each minute of service.
pub proof fn covers_no_more(is_unmet: fn(Int) -> Bool, capacity: Size, start: Int, end: Int) {
  require Int.min_value() <= start <= end
  decreases end - start

  spec covered =
    range_list(start, end).count(at => is_unmet(at) and not overflows(is_unmet, capacity, at))
  spec served = range_list(start, end).count(at => not is_unmet(at))
  claim covered - served <= backlog(is_unmet, capacity, end) <= capacity

  if start < end { covers_no_more(is_unmet, capacity, start, end - 1) }
}

pub proof fn fills(is_unmet: fn(Int) -> Bool, capacity: Size, start: Int, end: Int) {
  require Int.min_value() <= start <= end, every minute in start..end { is_unmet(minute) }
  decreases end - start
  claim every minute in start..=end {
    backlog(is_unmet, capacity, minute)
      == min(backlog(is_unmet, capacity, start) + minute - start, capacity)
  }

  if start < end { fills(is_unmet, capacity, start, end - 1) }
}

proof fn drains(is_unmet: fn(Int) -> Bool, capacity: Size, start: Int, end: Int) {
  require Int.min_value() <= start <= end, every minute in start..end { not is_unmet(minute) }
  decreases end - start
  claim every minute in start..=end {
    backlog(is_unmet, capacity, minute)
      == max(backlog(is_unmet, capacity, start) - (minute - start), 0)
  }

  if start < end { drains(is_unmet, capacity, start, end - 1) }
}

// A queue never holds more than one that's longer and is filled more often.
pub proof fn less_backlog(
  is_unmet: fn(Int) -> Bool,
  capacity: Size,
  is_busy: fn(Int) -> Bool,
  longer: Size,
  end: Int,
) {
  require capacity <= longer
  require every minute in Int.min_value()..end {
    if is_unmet(minute) { is_busy(minute) }
  }

  decreases end - Int.min_value()
  claim backlog(is_unmet, capacity, end) <= backlog(is_busy, longer, end)

  if end > Int.min_value() { less_backlog(is_unmet, capacity, is_busy, longer, end - 1) }
}
