import ./samples { down, recorded_as }

test "a list is right from the current minute until the first of its plans ends" {
  plans = [recorded_as("long", [down("db", 0, 90)]), recorded_as("short", [down("db", 5, 20)])]
  now = Moment.from_seconds(659)
  expect until_one_ends(plans, now) == Span { start: 10, end: 20 }
  expect until_one_ends([], now) == Span { start: 10, end: Int.max_value() }
}
