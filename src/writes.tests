import ./samples { down, recorded_as }

test "a list is right from the current minute until the first of its plans ends" {
  plans = [recorded_as("long", [down("db", 0, 90)]), recorded_as("short", [down("db", 5, 20)])]
  now = Moment.from_seconds(659)
  expect until_one_ends(plans, now) == Span { start: 10, end: 20 }
  expect until_one_ends([], now) == Span { start: 10, end: Int.max_value() }
}

test "a trial is too old once the minute has changed its outcome, its list or its refusal" {
  (first_second, last_second, next_minute) =
    (Moment.from_seconds(600), Moment.from_seconds(659), Moment.from_seconds(660))
  trial = Trial {
    outcome: 11,
    response: http.empty(200),
    right_during: Span { start: 10, end: 12 },
  }

  expect not is_too_old(trial, last_second, outcome: 11, now: next_minute)
  expect is_too_old(trial, last_second, outcome: 12, now: next_minute)
  expect is_too_old(trial, last_second, outcome: 11, now: next_minute + 1m)
  expect not is_too_old(none, first_second, outcome: 11, now: last_second)
  expect is_too_old(none, last_second, outcome: 12, now: next_minute)
}
