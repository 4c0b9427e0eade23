// Puts statements into the words of a sign.
import ./statement { Days, Period, Statement, all_times, day_count, every_day, no_days }
import ./week { Day, day_of, days_per_week, slots_per_day, wrap_slot }

pub const day_names: [Str; days_per_week] = ["MON", "TUE", "WED", "THU", "FRI", "SAT", "SUN"]

pub fn statement_text(line: Statement) -> Text {
  when = if not line.has_exceptions {
    period_text(line.period)
  } else if line.period == all_times {
    "ALL OTHER TIMES"
  } else {
    "{period_text(line.period)} (EXCEPT AS ABOVE)"
  }

  "{line.rule.heading()}: {when}"
}

pub fn period_text(period: Period) -> Text {
  Period { days, start, length } = period
  end = start + length
  if period == all_times { return "AT ALL TIMES" }
  if start == 0 and length == slots_per_day { return "{days_text(days)}, ALL DAY" }

  if length <= slots_per_day {
    next_day = if end > slots_per_day { " NEXT DAY" } else { "" }
    return "{days_text(days)}, {start_text(start)}-{end_text(end)}{next_day}"
  }

  first_day = days.find(true) else panic("a period has at least one day")
  last_day = day_of(wrap_slot(first_day * slots_per_day + end - 1))
  next = if last_day == first_day { "NEXT " } else { "" }
  "{day_names[first_day]} {start_text(start)} TO {next}{day_names[last_day]} {end_text(end)}"
}

// A time of day, such as "9AM", "NOON" or "4:05PM".
pub fn clock_text(minutes: Size) -> Text {
  (hour, minute) = (minutes / 60 % 24, minutes % 60)
  if hour == 12 and minute == 0 { return "NOON" }

  dial = (hour + 11) % 12 + 1
  half = if hour < 12 { "AM" } else { "PM" }
  if minute == 0 { "{dial}{half}" } else { "{dial}:{minute.zero_pad(2)}{half}" }
}

pub fn start_text(half_hours: Size) -> Text { clock_text(half_hours % slots_per_day * 30) }

// "MIDNIGHT" is always the end of the day that's named, and "12AM" is always its start.
pub fn end_text(half_hours: Size) -> Text {
  if half_hours % slots_per_day == 0 { "MIDNIGHT" } else { start_text(half_hours) }
}

// Names the days as one range if it can, with an exception if just one day is missing from it.
pub fn days_text(days: Days) -> Text {
  if days == every_day { return "DAILY" }
  if day_count(days) == days_per_week - 1 and days[0] and days[days_per_week - 1] {
    return "DAILY EXCEPT {day_names[days.find(false) else panic("one day is missing")]}"
  }

  runs = day_runs(days)
  if runs is [before, after] and after.first == before.last + 2 and day_count(days) >= 4 {
    return "{day_names[before.first]}-{day_names[after.last]} EXCEPT {day_names[before.last + 1]}"
  }

  names = runs.flat_map(run => run.names())
  if names.size == 1 { return names[0] }
  "{names[..names.size - 1].join(", ")} & {names[names.size - 1]}"
}

// Days in a row. `last` is less than `first` if they cross the end of the week.
data DayRun { first: Day, last: Day }

fn DayRun.names(self) -> List<Text> {
  (first, last) = (day_names[@first], day_names[@last])
  match (@last - @first).floor_mod(days_per_week) {
    0 => [first]
    1 => [first, last]
    else => ["{first}-{last}"]
  }
}

fn day_runs(days: Days) -> List<DayRun> {
  require days != every_day and days != no_days

  var runs = List<DayRun>()
  for first in 0..days_per_week {
    if not days[first] or days[(first - 1).floor_mod(days_per_week)] { continue }

    var last: Day = first
    while days[(last + 1) % days_per_week] { last = (last + 1) % days_per_week }
    runs.push(DayRun { first, last })
  }

  runs
}
