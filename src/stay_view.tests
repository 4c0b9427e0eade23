fn leave_text(arrival: Minute, minute: Size) -> Text {
  deadline_text(arrival, Deadline { minute, rule: :no_parking })
}

test "a deadline names its day" {
  expect leave_text(0, 1) == "MON 12:01AM"
  expect leave_text(600, 1440) == "MON MIDNIGHT"
  expect leave_text(10_079, 10_080) == "SUN MIDNIGHT"
  expect leave_text(10_079, 10_080 + 420) == "MON 7AM"
}

test "a deadline that's a week away isn't taken for today's" {
  expect leave_text(540, 10_080 + 720) == "next MON NOON"
  expect leave_text(10_079, 20_160 + 60) == "next MON 1AM"
}

expect [1, 60, 125, 1440, 10_079].map(minutes => duration_text(minutes))
  == ["1m", "1h", "2h 5m", "1d", "6d 23h 59m"]
