import ./statement { stretch }

// Takes a letter for each day that's included, and a dash for each that isn't.
fn days(letters: Str) -> Days {
  var included = no_days
  for day, letter in letters.bytes { included[day] = letter != '-' }
  included
}

fn daily(letters: Str, start: Int, length: Int) -> Period {
  Period { days: days(letters), start, length }
}

test "days are named in ranges" {
  expect days_text(days("MTWTFSS")) == "DAILY"
  expect days_text(days("MTWTF--")) == "MON-FRI"
  expect days_text(days("MTWTFS-")) == "MON-SAT"
  expect days_text(days("MTWT--S")) == "SUN-THU"
  expect days_text(days("-----SS")) == "SAT & SUN"
  expect days_text(days("M-W-F--")) == "MON, WED & FRI"
  expect days_text(days("MTW--S-")) == "MON-WED & SAT"
  expect days_text(days("--W----")) == "WED"
}

test "one missing day is an exception" {
  expect days_text(days("MT-TF--")) == "MON-FRI EXCEPT WED"
  expect days_text(days("MTW-FSS")) == "DAILY EXCEPT THU"
  expect days_text(days("MTWT-S-")) == "MON-SAT EXCEPT FRI"
}

test "times are on a 12-hour clock" {
  expect [0, 30, 540, 720, 750, 965, 1439].map(minutes => clock_text(minutes))
    == ["12AM", "12:30AM", "9AM", "NOON", "12:30PM", "4:05PM", "11:59PM"]
}

test "hours say which day they end on" {
  expect period_text(daily("MTWTF--", 14, 5)) == "MON-FRI, 7AM-9:30AM"
  expect period_text(daily("MTWTF--", 44, 4)) == "MON-FRI, 10PM-MIDNIGHT"
  expect period_text(daily("------S", 44, 16)) == "SUN, 10PM-6AM NEXT DAY"
  expect period_text(daily("-----SS", 0, 48)) == "SAT & SUN, ALL DAY"
  expect period_text(all_times) == "AT ALL TIMES"
}

test "a period of more than a day names both of its ends" {
  expect period_text(stretch(4 * 48 + 36, 120)) == "FRI 6PM TO MON 6AM"
  expect period_text(stretch(4 * 48 + 36, 108)) == "FRI 6PM TO SUN MIDNIGHT"
  expect period_text(stretch(5 * 48, 108)) == "SAT 12AM TO MON 6AM"
  expect period_text(stretch(6 * 48 + 36, 330)) == "SUN 6PM TO NEXT SUN 3PM"
}

test "a line says so if those above it win" {
  line = Statement { rule: :paid(:two_hours, :not_exempt), period: daily("MTWTFS-", 18, 18) }
  expect statement_text(line) == "2 HR PAID PARKING: MON-SAT, 9AM-6PM"
  expect statement_text(Statement { ..line, has_exceptions: true })
    == "2 HR PAID PARKING: MON-SAT, 9AM-6PM (EXCEPT AS ABOVE)"
  expect statement_text(Statement { rule: :permit, period: all_times, has_exceptions: true })
    == "PERMIT ONLY: ALL OTHER TIMES"
}
