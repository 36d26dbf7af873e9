test "a time is counted from the midnight before the wedding" {
  expect Time.read("18:30") == Time { minute: 1110 }
  expect Time.read(each("06:00", "6:00+0")) == Time { minute: 360 }
  expect Time.read("05:00+0") == Time { minute: 300 }
  expect Time.read("00:30+1") == Time { minute: 1470 }
}

test "a time in the small hours has to name its day" {
  expect Time.read(each("00:00", "01:00", "05:59")) is none
}

test "a time with a one-digit hour has to name its day" {
  expect Time.read(each("6:00", "9:59")) is none
}

test "other text isn't a time" {
  expect Time.read(each("", "18", "18:5", "18:60", "24:00", "-7:00", "18:30+", "18:30+7")) is none
}

test "every time of the week reads back" {
  for minute in 0..minutes_per_week { expect Time.read("{Time { minute }}") == Time { minute } }
}

test "a span shows the day of an end that's outside the wedding day" {
  expect "{Span { start: 1080, end: 1440 }}" == "18:00 to 00:00+1"
  expect "{Span { start: -30, end: 60 }}" == "23:30-1 to 01:00+0"
}
