// Reads the screen's words as a person would. None of this uses the program's own names or
// arithmetic.

// Returns the row that begins with these words, with single spaces.
pub fn row(screen: Str, start: Str) -> Text {
  line =
    screen.lines().first_where(line => line.starts_with(start)) else panic("no {start} in {screen}")
  line.words().list().join(" ")
}

pub const everyone: List<Text> = ["Not paying", "Paying", "Permit holder", "Delivery"]
pub const without_permits: List<Text> = ["Not paying", "Paying", "Delivery"]

pub fn expect_rows(screen: Str, drivers: [Text], told: Str) {
  for driver in drivers { expect row(screen, driver) == "{driver} {told}" }
}

pub fn tip_on(screen: Str) -> Text? {
  line = try screen.lines().first_where(line => line.starts_with("Tip"))
  line.trim_end()
}

pub fn day_named(name: Str) -> Int {
  ["MON", "TUE", "WED", "THU", "FRI", "SAT", "SUN"].find(name) else panic("{name} isn't a day")
}

// Minutes since the start of the day that's named.
pub fn time_named(time: Str) -> Int {
  if time == "NOON" { return 12 * 60 }
  if time == "MIDNIGHT" { return 24 * 60 }

  (dial, half) = (time.first_bytes(time.size - 2), time.last_bytes(2))
  (digits, after_colon) = dial.cut(':')
  minutes = after_colon else "00"
  (some(hour), some(minute)) = (digits.to_int(), minutes.to_int()) else panic("{time} isn't a time")
  expect 1 <= hour <= 12 and 0 <= minute < 60 and minutes.size == 2 and half is "AM" | "PM"
  (hour % 12 + if half == "PM" { 12 } else { 0 }) * 60 + minute
}

// Reads a time such as "MON 3:59PM" as minutes since the start of the week.
pub fn minute_named(when: Str) -> Int {
  (day, some(time)) = when.cut(' ') else panic("{when} has no time")
  day_named(day) * 1440 + time_named(time)
}

// The text of the sign that's on the screen, without its scrollbar.
pub fn sign_on(screen: Str) -> Text {
  var sign = ""
  for line in screen.lines() {
    for letter in "NLPpWwR·".chars {
      if line.strip_prefix(" {letter}  ") is some(words) {
        sign.add("{words.trim_suffix("┃").trim()}\n")
      }
    }
  }

  sign
}
