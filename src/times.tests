fn minute(text: Str) -> Int? { minute_of(Timestamp.parse(text)) }

test "a time is a whole minute, in any zone" {
  expect minute("1970-01-01T01:00:00Z") == 60 and minute("1970-01-01T03:00:00+02:00") == 60
  expect minute("2027-03-01T02:00:30Z") is none
  expect minute("2027-03-01T02:00:00.000000001Z") is none
  expect minute("1969-12-31T23:59:00Z") is none and minute("9999-01-01T00:00:00Z") is none
}

test "the longest queue after the last outage still ends at a time that can be written" {
  last = minute("9998-12-31T23:59:00Z") else panic("it's allowed")
  expect "{timestamp(last + 525_600)}" == "9999-12-31T23:59:00Z"
}
