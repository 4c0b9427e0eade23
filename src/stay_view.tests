import io
import system { FakeDisk }
import ./samples { Stroke, hours, mon, ordinary_curb, painted_with, week_of }
import ./screens {
  day_named, everyone, expect_rows, minute_named, row, time_named, without_permits,
}
import ./statement
import ./window { Window, left, right, screen_after, smallest, whole_week, working_hours }

with Fs, Disk, FileInfo, FileControl = FakeDisk.new()

test "each driver is told when to leave, and why" {
  screen = screen_after("tttt{working_hours}p{right}n{left.repeat(3)}")
  expect screen.contains("Arriving FRI 4:30PM: 2 HR PAID PARKING")
  expect row(screen, "Paying") == "Paying Leave by FRI 6PM 1h 30m NO PARKING begins"
  expect row(screen, "Not paying") == "Not paying May not park"
  expect row(screen_after(""), "Delivery") == "Delivery No need to leave"
}

test "the arrival can be any minute" {
  screen = screen_after("tttt{working_hours}p{left.repeat(6)}++=+-")
  expect screen.contains("Arriving FRI 2:33PM")
  expect row(screen, "Paying") == "Paying Leave by FRI 4:33PM 2h 2 HR limit is up"
}

test "a stay over the weekend runs into Monday" {
  screen = screen_after("{working_hours}r{right}")
  expect row(screen, "Paying") == "Paying Leave by MON 9AM 2d 15h PERMIT ONLY begins"
  expect row(screen, "Permit holder") == "Permit holder No need to leave"
}

test "all four drivers are held to the limit" {
  (arrival, told) = each(
    ("MON 9AM", "Leave by MON 11AM 2h 2 HR limit is up"),
    ("MON 3:59PM", "Leave by MON 5:59PM 2h 2 HR limit is up"),
    ("MON 4PM", "Leave by TUE 10AM 18h 2 HR limit is up"),
    ("FRI 4PM", "Leave by MON 10AM 2d 18h 2 HR limit is up"),
  )

  var window = Window.on_sign("2 HR PARKING: MON-FRI, 8AM-6PM", smallest)
  window.arrive_at(minute_named(arrival))
  expect_rows(window.screen, everyone, told)
}

test "a limit runs on where an exemption ends, but for a permit holder it starts there" {
  evening = "2 HR PARKING, PERMITS EXEMPT: SUN, 6PM-MIDNIGHT"
  var window = Window.on_sign("2 HR PARKING: MON, 12AM-6AM\n{evening}", smallest)
  window.arrive_at(minute_named("SUN 11PM"))
  expect_rows(window.screen, without_permits, "Leave by MON 1AM 2h 2 HR limit is up")
  expect_rows(window.screen, ["Permit holder"], "Leave by MON 2AM 3h 2 HR limit is up")

  window = Window.on_sign("1 HR PAID PARKING: MON, 12AM-6AM\n{evening}", smallest)
  window.arrive_at(minute_named("SUN 11PM"))
  expect_rows(window.screen, ["Paying"], "Leave by MON 1AM 2h 1 HR limit is up")
  expect_rows(
    window.screen,
    ["Not paying", "Permit holder", "Delivery"],
    "Leave by SUN MIDNIGHT 1h 1 HR PAID PARKING begins",
  )
}

test "an exemption from paying is for permit holders alone, and only where it's posted" {
  exempt_on_weekdays = """
    1 HR PAID PARKING: SAT, 9AM-6PM
    1 HR PAID PARKING, PERMITS EXEMPT: MON-FRI, 9AM-6PM
    """
  var window = Window.on_sign(exempt_on_weekdays, smallest)
  window.press("s")
  expect io.read_text("elm.txt") == "{exempt_on_weekdays}\n"

  window.arrive_at(minute_named("FRI 10AM"))
  expect_rows(window.screen, ["Not paying", "Delivery"], "May not park")
  expect_rows(window.screen, ["Paying"], "Leave by FRI 11AM 1h 1 HR limit is up")
  expect_rows(window.screen, ["Permit holder"], "Leave by SAT 9AM 23h 1 HR PAID PARKING begins")
  window.arrive_at(minute_named("MON 8AM"))
  expect_rows(window.screen, ["Not paying"], "Leave by MON 9AM 1h 1 HR PAID PARKING begins")

  window.press("{whole_week}e")
  expect window.sign() == "1 HR PAID PARKING, PERMITS EXEMPT: MON-SAT, 9AM-6PM\n"
  expect_rows(window.screen, ["Permit holder"], "No need to leave")
}

fn leave_text(arrival: Minute, minute: Size) -> Text {
  deadline_text(arrival, Deadline { minute, rule: :no_parking })
}

test "a deadline names its day" {
  expect leave_text(0, 1) == "MON 12:01AM"
  expect leave_text(600, 1440) == "MON MIDNIGHT"
  expect leave_text(10_079, 10_080) == "SUN MIDNIGHT"
  expect leave_text(10_079, 10_080 + 420) == "MON 7AM"
}

test "a deadline that's a week away isn't taken for today's" {
  expect leave_text(540, 10_080 + 720) == "next MON NOON"
  expect leave_text(10_079, 20_160 + 60) == "next MON 1AM"
}

expect [1, 60, 125, 1440, 10_079].map(minutes => duration_text(minutes))
  == ["1m", "1h", "2h 5m", "1d", "6d 23h 59m"]

// The minute that a driver takes "FRI 6PM" to mean. It's the first Friday from the day of arrival
// on, or with "next" the one after that.
fn read_deadline(words: [Str], arrival: Int) -> Int {
  if words[0] == "next" { return read_deadline(words[1..], arrival) + 7 * 1440 }

  var day = arrival / 1440
  while day % 7 != day_named(words[0]) { day += 1 }
  day * 1440 + time_named(words[1])
}

// Reads "2d", "15h" or "30m" as minutes. Any other word is none.
fn read_length(word: Str) -> Int? {
  unit = match word.last_bytes(1) {
    "d" => 1440
    "h" => 60
    "m" => 1
    else => return none
  }

  word.first_bytes(word.size - 1).to_int().map(count => count * unit)
}

// No stay with a deadline is longer than a week and the longest limit.
const longest_stay = 7 * 1440 + 240

test "every deadline reads back, from either end of any day" {
  for day in 0..7 {
    for arrival in [day * 1440, day * 1440 + 1439] {
      for minute in arrival + 1..=arrival + longest_stay {
        expect read_deadline(leave_text(arrival, minute).words().list(), arrival) == minute
      }
    }
  }
}

test "every length of stay reads back" {
  for minutes in 1..=longest_stay {
    expect duration_text(minutes).words().filter_map(word => read_length(word)).sum() == minutes
  }
}

const drivers: List<(Text, Driver)> = [
  ("Not paying", :not_paying),
  ("Paying", :paying),
  ("Permit holder", :permit_holder),
  ("Delivery", :delivery),
]

// Takes the cursor to each arrival, and compares what the screen says with the proved answer.
fn expect_told_the_truth(week: Week, arrivals: [Minute]) {
  var window = Window.on_grid(week, (80, 24))
  for arrival in arrivals {
    window.arrive_at(arrival)
    title = row(window.screen, "Arriving")
    (when, some(rule)) = title.trim_prefix("Arriving ").cut_text(": ") else panic("it has no rule")
    expect read_deadline(when.words().list(), 0) == arrival
    expect rule.starts_with("{week.rules[arrival / 30].heading()} ─")

    for (name, driver) in drivers {
      told = row(window.screen, name)
      due = stay.leave_by(week, driver, arrival)
      expect_verdict(told.trim_prefix("{name} "), week, driver, arrival, due)
    }
  }
}

fn expect_verdict(told: Str, week: Week, driver: Driver, arrival: Minute, due: Deadline?) {
  expect (told == "No need to leave") == (due is none)
  deadline = due else return
  expect (told == "May not park") == (deadline.minute == arrival)
  if deadline.minute == arrival { return }

  words = (told.strip_prefix("Leave by ") else panic("it says {told}")).words().list()
  expect read_deadline(words, arrival) == deadline.minute
  expect words.filter_map(word => read_length(word)).sum() == deadline.minute - arrival

  // If the rule is the same as a minute earlier, only its limit can have ended the stay. A permit
  // holder is the only one for whom an exemption makes it another rule.
  earlier = week.rules[(deadline.minute - 1) / 30 % 336].heading()
  name = if driver == :permit_holder {
    earlier[..]
  } else {
    earlier.trim_suffix(", PERMITS EXEMPT")
  }

  expect told.ends_with(
    if name == deadline.rule.heading() {
      " {deadline.rule.limit().label} limit is up"
    } else {
      " {deadline.rule.heading()} begins"
    }
  )
}

test "the screen tells each driver the proved time, on any grid" (
  strokes: List<Stroke>,
  arrivals: [Minute; 4],
) {
  expect_told_the_truth(painted_with(strokes.first_items(4)), arrivals)
}

test "the screen tells each driver the proved time, all through an ordinary curb's week" {
  rules = each(samples.downtown_rules, week.all_rules)
  for seed in 0..12 {
    arrivals: List<Minute> = List.filled_by(20, step => (seed * 37 + step * 503) % 10_080)
    expect_told_the_truth(ordinary_curb(u64(seed), rules), arrivals)
  }
}

test "the longest words fit on the screen, for a stay of more than a week" {
  rule = each(
    week.Rule.paid(:four_hours, :not_exempt),
    :loading(:quarter_hour),
    :paid(:quarter_hour, :exempt),
  )
  expect_told_the_truth(week_of([hours(rule, mon, mon, 8, 13)]), [
    9 * 60 + 1,
    12 * 60 + 59,
    13 * 60 + 1,
    10_079,
  ])
}

test "exemptions change no word of the rows of the drivers who have no permit" (
  strokes: List<Stroke>,
  zone: statement.Period,
  arrivals: [Minute; 4],
) {
  var plain = painted_with(strokes.first_items(4))
  for edit rule in plain.rules { rule = rule.with_permits(:not_exempt) }
  var exempted = copy plain
  for slot in zone.slots() {
    exempted.rules[slot] = plain.rules[slot].with_permits(:exempt)
  }

  var before = Window.on_grid(plain, (80, 24)), after = Window.on_grid(exempted, (80, 24))
  for arrival in arrivals {
    before.arrive_at(arrival)
    after.arrive_at(arrival)
    for name in without_permits { expect row(after.screen, name) == row(before.screen, name) }
  }
}
