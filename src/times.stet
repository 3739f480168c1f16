// Converts between the API's RFC 3339 times and the whole minutes that plans are judged in.
import json { Json }
import time { Timestamp }
import ./spans { Span, Spans }

// The start of the year 9999, which leaves a year for a queue to empty in.
pub const last_minute = 4_222_846_080

// Returns none for a time with seconds, since rounding could hide a minute of downtime.
pub fn minute_of(at: Timestamp) -> Int? {
  (seconds, nanos) = at.to_parts()
  if nanos != 0 or seconds % 60 != 0 or not (0 <= seconds / 60 < last_minute) { return none }
  seconds / 60
}

// The minute that's under way at this moment.
pub fn minute_at(now: Moment) -> Int { now.seconds().floor_div(60) }

pub fn timestamp(minute: Int) -> Timestamp { Timestamp.of(Moment.from_seconds(minute * 60)) }

pub data Interval is Json { start: Timestamp, end: Timestamp }

pub fn interval(span: Span) -> Interval {
  Interval { start: timestamp(span.start), end: timestamp(span.end) }
}

pub fn intervals(spans: Spans) -> List<Interval> { spans.all.map(interval) }
