import ./samples { fri, hours, mon, sat, sun, tue, week_of }

fn at(day: Int, hour: Int, minute: Int = 0) -> Int { (day * 24 + hour) * 60 + minute }

fn due(week: Week, driver: Driver, arrival: Minute) -> Int? {
  leave_by(week, driver, arrival).map(deadline => Int(deadline.minute))
}

const high_street = week_of([
  hours(:paid(:two_hours, :not_exempt), mon, sat, 9, 18),
  hours(:no_parking, mon, fri, 16, 18),
  hours(:loading(:quarter_hour), mon, fri, 7, 9),
])

test "nobody has to leave a free curb" {
  expect leave_by(Week {}, each(Driver.all), each(0, 10_079)) is none
}

test "a limit counts from the minute of arrival" {
  expect due(high_street, :paying, at(mon, 10, 7)) == at(mon, 12, 7)
  expect due(high_street, :delivery, at(mon, 7, 1)) == at(mon, 7, 16)
}

test "a later restriction cuts a limit short" {
  expect leave_by(high_street, :paying, at(mon, 15))
    == Deadline { minute: at(mon, 16), rule: :no_parking }
  expect due(high_street, :delivery, at(mon, 8, 50)) == at(mon, 9)
}

test "a limit counts from the start of its period for a car that was there already" {
  expect due(high_street, :paying, at(fri, 20)) == at(sat, 11)
  expect due(high_street, :not_paying, at(fri, 20)) == at(sat, 9)
}

test "a limit that runs out just as its period ends doesn't end the stay" {
  expect due(high_street, :paying, at(sat, 15, 59)) == at(sat, 17, 59)
  expect due(high_street, :paying, at(sat, 16)) == at(7, 7)
}

test "a driver who may not park has no time at all" {
  expect due(high_street, each(Driver.all), at(tue, 17)) == at(tue, 17)
  expect due(high_street, :permit_holder, at(tue, 10)) == at(tue, 10)
}

test "a limit runs on through the end of the week" {
  expect due(
    week_of([hours(:paid(:two_hours, :not_exempt), sun, sun, 22, 30)]),
    :paying,
    at(sun, 23),
  ) == at(7, 1)
}

test "a limit that the driver just missed this week catches them next week" {
  once = week_of([hours(:paid(:four_hours, :not_exempt), mon, mon, 8, 13)])
  expect due(once, :paying, at(mon, 9)) == at(7, 12)
}

test "a limit starts again when the rule changes" {
  both = week_of([
    hours(:paid(:two_hours, :not_exempt), mon, mon, 8, 12),
    hours(:paid(:one_hour, :not_exempt), mon, mon, 12, 14),
  ])
  expect due(both, :paying, at(mon, 10)) == at(mon, 13)
}

test "a permit holder may stay on a curb that's only ever free or for permits" {
  nights = week_of([hours(:permit, mon, sun, 22, 30)])
  expect due(nights, :permit_holder, at(mon, 23)) is none
  expect due(nights, :paying, at(sun, 6)) == at(sun, 22)
}

test "anyone may use time-limited parking, up to its limit" {
  street = week_of([hours(:time_limited(:two_hours, :not_exempt), mon, fri, 8, 18)])
  driver = each(Driver.all)
  expect due(street, driver, at(mon, 15, 59)) == at(mon, 17, 59)
  expect due(street, driver, at(mon, 16)) == at(tue, 10)
}

test "a limit starts again where paying ends, even if it's as long" {
  both = week_of([
    hours(:paid(:two_hours, :not_exempt), mon, mon, 8, 12),
    hours(:time_limited(:two_hours, :not_exempt), mon, mon, 12, 18),
  ])

  expect due(both, :paying, at(mon, 11)) == at(mon, 14)
}
