// A scene's times are minutes from 2030-01-01T00:00:00Z. Its clock starts years before that, so its
// plans are still to come unless it waits for them.
import time { Timestamp }
import server/scenarios { wait }

const second_zero = 1_893_456_000

pub fn hours(count: Int) -> Int { count * 60 }

pub fn days(count: Int) -> Int { count * 1_440 }

pub fn at(minute: Int) -> Timestamp { Timestamp.of(Moment.from_seconds(second_zero + minute * 60)) }

pub fn minute_of(time: Str) -> Int {
  parsed = Timestamp.parse(time) catch _ { panic("it's a time") }
  (parsed.to_parts().0 - second_zero) / 60
}

// Waits until some seconds into a minute. A long wait can be up to 1 ms short. It takes few jumps,
// since a simulation tries fewer orders if each of its runs is long.
pub fn wait_until(minute: Int, seconds: Int = 0) {
  wait(Moment.from_seconds(second_zero + minute * 60 + seconds) - Clock.now() + 1ms, jumps: 4)
}
