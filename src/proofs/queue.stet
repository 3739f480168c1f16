part of queue

pub proof fn fills(is_unmet: fn(Int) -> Bool, capacity: Size, start: Int, end: Int) {
  require Int.min_value() <= start <= end, every minute in start..end { is_unmet(minute) }
  decreases end - start
  claim every minute in start..=end {
    backlog(is_unmet, capacity, minute)
      == min(backlog(is_unmet, capacity, start) + minute - start, capacity)
  }

  if start < end { fills(is_unmet, capacity, start, end - 1) }
}

proof fn drains(is_unmet: fn(Int) -> Bool, capacity: Size, start: Int, end: Int) {
  require Int.min_value() <= start <= end, every minute in start..end { not is_unmet(minute) }
  decreases end - start
  claim every minute in start..=end {
    backlog(is_unmet, capacity, minute)
      == max(backlog(is_unmet, capacity, start) - (minute - start), 0)
  }

  if start < end { drains(is_unmet, capacity, start, end - 1) }
}
