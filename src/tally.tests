import ./plain

// The minutes, and the start and end of `during`.
fn peak_of(stops: [(Int, Int)], length: Int, start: Int, end: Int) -> (Int, Int, Int)? {
  stopped = Spans.of_all(stops.map(stop => Span { start: stop.0, end: stop.1 }))
  peak = try Tally(stopped, length).peak(stopped, Span { start, end })
  (peak.minutes, peak.during.start, peak.during.end)
}

test "a stretch may begin or end partway through a stop, and the earliest wins a tie" {
  expect peak_of([(0, 10), (62, 70)], 60, 62, 70) == (8, 3, 63)
  expect peak_of([(0, 2), (55, 70)], 60, 0, 2) == (7, 0, 60)
  expect peak_of([(0, 500)], 60, 0, 500) == (60, 0, 60)
}

test "a stretch counts only if it has one of the window's stopped minutes" {
  expect peak_of([(0, 30), (89, 90), (149, 200)], 60, 40, 140) == (1, 89, 90)
  expect peak_of([(0, 30), (40, 50)], 60, 30, 40) is none
  expect peak_of([], 60, 30, 40) is none
}

test "the peak is the one that trying every stretch finds" (bits: u32, length: u8, a: u8, b: u8) {
  history = List.filled_by(32, now => plain.Minute { is_stopped: ((bits >> now) & 1) == 1 })
  stopped = Spans.of_all(plain.stretches(history, minute => minute.is_stopped))
  window = Span { start: min(a % 32, b % 32), end: max(a % 32, b % 32) + 1 }
  tally = Tally(stopped, 1 + length % 40)
  expect tally.peak(stopped, window).map(peak => (peak.minutes, peak.during))
    == plain.fullest_stretch(history, window, tally.length)

  anywhere = plain.fullest_stretch(history, Span { start: 0, end: 32 }, tally.length)
  expect tally.highest == (anywhere.map(found => found.0) else 0)
}
