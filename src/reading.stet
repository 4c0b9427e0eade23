// Reads a sign's text back into a grid, as a driver would. It checks the code that writes signs, so
// it has its own names for rules and days, and works out times from the words alone. Don't share
// those with the writer, or one slip would change both.
import ./week {
  Day, Limit, Permits, Rule, SetLimit, Slot, Week, days_per_week, slots_per_day, slots_per_week,
  wrap_slot,
}

pub table Problem | message: LogLine {
  bad_rule        | "expected a rule and a colon, such as NO PARKING:"
  no_limit        | "PARKING needs a time limit, such as 2 HR PARKING"
  bad_exemption   | "only paid or time-limited parking can have PERMITS EXEMPT"
  bad_days        | "expected days, such as MON-FRI"
  bad_times       | "expected a start and a later end, on the hour or half hour, such as 9AM-5:30PM"
  stray_day       | "a day after EXCEPT isn't among the days before it"
  contradiction   | "it contradicts a line above it"
  no_effect       | "it would have no effect, since no half hour that it names gets its rule"
}

pub data Unreadable { line_number: Size, problem: Problem }

// Any time that the sign doesn't mention is free.
pub fn read_sign(text: Str) -> Week {
  claim never uses Rule.heading

  // No line is dropped: each is true of some half hour of the grid.
  claim if succeeds {
    every line in text.upper_ascii().lines() {
      line.is_blank() or is_true_somewhere(read_line(line), result)
    }
  }

  var posted: [Rule?; slots_per_week] = [none; slots_per_week]
  capitals = text.upper_ascii()
  lines = capitals.lines()
  for index, line in lines {
    invariant every above in lines[..index] {
      above.is_blank() or (read_line(above) succeeds and is_posted(read_line(above), posted))
    }

    if line.is_blank() { continue }
    post_line(edit posted, read_line(line)) catch problem {
      fail Unreadable { line_number: index + 1, problem }
    }
  }

  var grid = Week {}
  for slot, rule in posted { grid.rules[slot] = rule else :free }
  grid
}

// With `gives_way`, the lines above this one win wherever they overlap it.
data Line { rule: Rule, slots: List<Slot>, gives_way: Bool }

spec fn is_true_somewhere(line: Line, grid: Week) -> Bool {
  any slot in line.slots { grid.rules[slot] == line.rule }
}

spec fn is_posted(line: Line, posted: [Rule?; slots_per_week]) -> Bool {
  any slot in line.slots { posted[slot] == line.rule }
}

fn post_line(edit posted: [Rule?; slots_per_week], line: Line) {
  claim every slot in 0..slots_per_week {
    (old posted)[slot] is none or posted[slot] == (old posted)[slot]
  }

  claim if succeeds { is_posted(line, posted) }

  for slot in line.slots {
    match posted[slot] {
      none => posted[slot] = line.rule
      some(above) => if above != line.rule and not line.gives_way { fail Problem.contradiction }
    }
  }

  // No later line can change these half hours.
  if not line.slots.any(slot => posted[slot] == line.rule) { fail Problem.no_effect }
}

fn read_line(text: Str) -> Line {
  (heading, some(rest)) = text.trim().cut(':') else fail Problem.bad_rule
  rule = read_rule(heading)
  when = rest.trim()
  gives_way = when == "ALL OTHER TIMES" or when.ends_with(" (EXCEPT AS ABOVE)")
  Line { rule, slots: read_period(when.trim_suffix(" (EXCEPT AS ABOVE)")), gives_way }
}

fn read_rule(heading: Str) -> Rule {
  name = heading.trim_suffix(", PERMITS EXEMPT")
  permits: Permits = if name == heading { :not_exempt } else { :exempt }
  if limit_before("PAID PARKING", name) is some(limit) { return :paid(limit, permits) }
  if limit_before("PARKING", name) is some(limit) {
    return :time_limited(SetLimit.of(limit) else fail Problem.no_limit, permits)
  }

  rule = read_other_rule(name)
  if permits == :exempt { fail Problem.bad_exemption }
  rule
}

fn read_other_rule(name: Str) -> Rule {
  if limit_before("LOADING ONLY", name) is some(limit) { return :loading(limit) }

  match name {
    "NO PARKING" => :no_parking
    "PERMIT ONLY" => :permit
    "FREE PARKING" => :free
    else => fail Problem.bad_rule
  }
}

// It's none unless the heading is this kind of rule, by itself or after a limit.
fn limit_before(kind: Str, heading: Str) -> Limit? { read_limit(try heading.strip_suffix(kind)) }

// Takes all that comes before the kind of rule, including the space.
table read_limit(words: Str) -> Limit? {
  ""        => :unlimited
  "15 MIN " => :quarter_hour
  "30 MIN " => :half_hour
  "1 HR "   => :one_hour
  "2 HR "   => :two_hours
  "3 HR "   => :three_hours
  "4 HR "   => :four_hours
  else      => none
}

fn read_period(text: Str) -> List<Slot> {
  if text is "AT ALL TIMES" | "ALL OTHER TIMES" { return slots_between(0, slots_per_week) }

  if text.cut_text(" TO ") is (from, some(to)) {
    (first_day, start) = read_day_and_time(from)
    (last_day, time) = read_day_and_time(to.trim_prefix("NEXT "))
    days_later = (last_day - first_day).floor_mod(days_per_week)
    end = days_later * slots_per_day
      + time
      + if to.starts_with("NEXT ") { slots_per_week } else { 0 }
    if not start < end < start + slots_per_week { fail Problem.bad_times }

    return slots_between(first_day * slots_per_day + start, first_day * slots_per_day + end)
  }

  (days, some(hours)) = text.cut_last(',') else fail Problem.bad_days
  (start, end) = read_hours(hours.trim())
  read_days(days)
    .flat_map(day => slots_between(day * slots_per_day + start, day * slots_per_day + end))
}

fn slots_between(start: Int, end: Int) -> List<Slot> {
  List.filled_by(end - start, offset => wrap_slot(start + offset))
}

// Reads "FRI 6PM" as a day, and the half hours since its start.
fn read_day_and_time(text: Str) -> (Day, Int) {
  (day, some(time)) = text.cut(' ') else fail Problem.bad_times
  (read_day(day), read_time(time))
}

// Returns the start and the end, in half hours since the start of the day that's named.
fn read_hours(text: Str) -> (Int, Int) {
  if text == "ALL DAY" { return (0, slots_per_day) }

  (from, some(to)) = text.cut('-') else fail Problem.bad_times
  start = read_time(from)
  end = if to.strip_suffix(" NEXT DAY") is some(time) {
    slots_per_day + read_time(time)
  } else {
    read_time(to)
  }

  if end <= start { fail Problem.bad_times }
  (start, end)
}

fn read_time(text: Str) -> Int {
  if text == "NOON" { return 24 }
  if text == "MIDNIGHT" { return 48 }

  dial = text.strip_suffix("AM") else text.strip_suffix("PM") else fail Problem.bad_times
  (digits, minutes) = dial.cut(':')
  hour = digits.parse_digits(10) else fail Problem.bad_times
  if not 1 <= hour <= 12 { fail Problem.bad_times }

  half = match minutes else "00" {
    "00" => 0
    "30" => 1
    else => fail Problem.bad_times
  }

  Int(hour) % 12 * 2 + half + if text.ends_with("PM") { 24 } else { 0 }
}

fn read_days(text: Str) -> List<Day> {
  (included, excluded) = text.cut_text(" EXCEPT ")
  exceptions = if excluded is some(list) { read_day_list(list) } else { [] }
  days = read_day_list(included)
  if exceptions.any(day => not days.has(day)) { fail Problem.stray_day }
  days.filter(day => not exceptions.has(day))
}

fn read_day_list(text: Str) -> List<Day> {
  if text == "DAILY" { return read_day_list("MON-SUN") }

  var days = List<Day>()
  for item in text.replace("&", ",").split(',') {
    (from, to) = item.trim().cut('-')
    (first, last) = (read_day(from), read_day(to else from))
    for offset in 0..=(last - first).floor_mod(days_per_week) {
      days.push((first + offset) % days_per_week)
    }
  }

  days
}

fn read_day(name: Str) -> Day {
  match name {
    "MON" => 0
    "TUE" => 1
    "WED" => 2
    "THU" => 3
    "FRI" => 4
    "SAT" => 5
    "SUN" => 6
    else => fail Problem.bad_days
  }
}
