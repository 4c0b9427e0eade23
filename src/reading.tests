import ./samples { fri, half_hours, hours, mon, sat, sun, thu, tue, wed, week_of }
import ./screens { time_named }
import ./statement { Period, days_where, stretch }
import ./wording

expect read_sign("") == Week {}

test "it reads days, times and exceptions" {
  sign = """
    NO PARKING: MON-FRI EXCEPT WED, 4PM-6:30PM
    2 HR PAID PARKING: MON-SAT, 9AM-8PM (EXCEPT AS ABOVE)
    FREE PARKING: SUN, NOON-1PM
    PERMIT ONLY: ALL OTHER TIMES
    """
  expect read_sign(sign) == week_of([
    hours(:permit, mon, sun, 0, 24),
    hours(:free, sun, sun, 12, 13),
    hours(:paid(:two_hours, :not_exempt), mon, sat, 9, 20),
    half_hours(:no_parking, mon, tue, 32, 37),
    half_hours(:no_parking, thu, fri, 32, 37),
  ])
}

test "it reads periods that cross midnight or the end of the week" {
  expect read_sign("PERMIT ONLY: SUN, 10PM-6AM NEXT DAY")
    == week_of([hours(:permit, sun, sun, 22, 24), hours(:permit, mon, mon, 0, 6)])
  expect read_sign("PERMIT ONLY: FRI 6PM TO MON 6AM") == week_of([
    hours(:permit, fri, fri, 18, 24),
    hours(:permit, sat, sun, 0, 24),
    hours(:permit, mon, mon, 0, 6),
  ])
}

test "it forgives lower case, blank lines and CR LF" {
  expect read_sign("\r\n  No parking: Wed, 12:00pm-1pm \r\n")
    == week_of([hours(:no_parking, wed, wed, 12, 13)])
}

fn problem_in(line: Str) -> Problem? {
  _ = read_sign(line) catch e { return e.problem }
  none
}

test "it refuses what it would have to guess at" {
  expect problem_in(each("shopping list", "5 HR PAID PARKING: AT ALL TIMES")) == :bad_rule
  expect problem_in("NO PARKING: {each("", "MON", "FUN, ALL DAY", "MON-, ALL DAY")}") == :bad_days
}

test "it refuses times that aren't on the grid, or don't say which day they end on" {
  times = each("9:15AM-10AM", "13PM-2PM", "0AM-1AM", "9-10", "10PM-6AM", "9AM-9AM", "9AM")
  expect problem_in("NO PARKING: MON, {times}") == :bad_times
}

test "it refuses two rules for one time, unless the lower one gives way" {
  expect read_sign("NO PARKING: MON, 9AM-NOON\n\nPERMIT ONLY: MON, 11AM-1PM") fails Unreadable {
    line_number: 3,
    problem: :contradiction,
  }
}

fn reads_back(period: Period) -> Bool {
  read_period(wording.period_text(period)).sorted() == period.slots().sorted()
}

test "every rule's heading reads back" {
  rule = each(week.all_rules)
  expect read_rule(rule.heading()) == rule
}

test "only loading, paid and time-limited parking may have a limit, which is a word of its own" {
  heading = each(
    "2 HR NO PARKING",
    "1 HR PERMIT ONLY",
    "2 HRPAID PARKING",
    "UNPAID PARKING",
    "NO LIMIT PAID PARKING",
    "NO LIMIT PARKING",
    "2 HRPARKING",
    "2 HR FREE PARKING",
  )
  expect problem_in("{heading}: AT ALL TIMES") == :bad_rule
}

expect problem_in("PARKING: MON, 8AM-6PM") == :no_limit
expect problem_in("PARKING, PERMITS EXEMPT: MON, 8AM-6PM") == :no_limit

test "only paid and time-limited parking may exempt permits, and they say so once, at the end" {
  other = each("NO PARKING", "LOADING ONLY", "1 HR LOADING ONLY", "PERMIT ONLY", "FREE PARKING")
  expect problem_in("{other}, PERMITS EXEMPT: AT ALL TIMES") == :bad_exemption

  garbled = each("PERMITS EXEMPT", "PAID PARKING, PERMITS EXEMPT, PERMITS EXEMPT", "PAID PARKING,")
  expect problem_in("{garbled}: AT ALL TIMES") == :bad_rule
}

test "every set of days reads back" {
  for bits in 1..128 {
    days = days_where(day => ((bits >> day) & 1) == 1)
    for (start, length) in [(0, 48), (18, 18), (44, 16), (12, 48)] {
      expect reads_back(Period { days, start, length })
    }
  }
}

test "every unbroken stretch of the week reads back" {
  for first in 0..slots_per_week {
    for length in 1..slots_per_week { expect reads_back(stretch(first, length)) }
  }
}

test "any words are read or refused" (choices: List<u8>) {
  words = [
    "MON", "SUN", "DAILY", "-", ", ", " & ", " EXCEPT ", " TO ", " ", "12AM", "11:30PM", "MIDNIGHT",
    "NOON", " NEXT DAY", "ALL DAY", " (EXCEPT AS ABOVE)", "99999999999999999999PM", "é",
  ]
  _ = problem_in("NO PARKING: {choices.map(choice => words[choice % words.size]).join("")}")
}

test "MIDNIGHT on Sunday to 12AM on Monday is refused, since those are the same moment" {
  expect problem_in("NO PARKING: SUN MIDNIGHT TO MON 12AM") == :bad_times
}

test "NEXT is only for a period that comes round to its own day, and lasts under a week" {
  expect problem_in("NO PARKING: MON 6PM TO NEXT MON 3PM") is none
  expect problem_in("NO PARKING: MON 6PM TO NEXT {each("MON 7PM", "TUE 3PM")}") == :bad_times
}

test "an end that comes before its start isn't taken to mean next week" {
  when = each("MON 10PM TO MON 12AM", "FRI 10PM TO FRI 6AM", "MON 6PM TO NEXT SUN 7PM")
  expect problem_in("NO PARKING: {when}") == :bad_times
}

// As in a leave-by time, a day is the first of its name from the start's day on, and NEXT is the
// one a week after that.
test "a period with two ends is read as just the time between them, or else refused" {
  days = ["MON", "TUE", "WED", "THU", "FRI", "SAT", "SUN"]
  times = ["12AM", "12:30AM", "NOON", "6PM", "11:30PM", "MIDNIGHT"]
  (first_day, days_later) = (each(0..7), each(0..14))
  last_day = "{if days_later >= 7 { "NEXT " } else { "" }}{days[(first_day + days_later) % 7]}"
  for from in times {
    for to in times {
      start = first_day * 48 + time_named(from) / 30
      end = (first_day + days_later) * 48 + time_named(to) / 30
      line = "NO PARKING: {days[first_day]} {from} TO {last_day} {to}"
      if start < end < start + 336 {
        expect read_sign(line) == week_of([half_hours(:no_parking, mon, mon, start, end)])
      } else {
        expect problem_in(line) == :bad_times
      }
    }
  }
}

// Some days in a row, which may cross the end of the week.
data Span { first: Day, more: Day }

fn Span.days(self) -> List<Int> { List.filled_by(@more + 1, offset => (@first + offset) % 7) }

fn Span.words(self) -> Text {
  names = @days().map(day => copy wording.day_names[day])
  if @more == 0 { names[0] } else { "{names[0]}-{names[@more]}" }
}

test "EXCEPT takes away days that came before it, and may name no other" {
  named = Span { first: each(0..7), more: each(0..7) }
  for first in 0..7 {
    for more in 0..7 {
      excepted = Span { first, more }
      line = "NO PARKING: {named.words()} EXCEPT {excepted.words()}, 9AM-5PM"
      kept = named.days().filter(day => not excepted.days().has(day))
      if excepted.days().any(day => not named.days().has(day)) {
        expect problem_in(line) == :stray_day
      } else if kept.is_empty() {
        expect problem_in(line) == :no_effect
      } else {
        expect read_sign(line) == week_of(kept.map(day => hours(:no_parking, day, day, 9, 17)))
      }
    }
  }
}

// There are few of each, so that lines often overlap.
table Heading | words: Str     | rule: Rule {
  no_parking  | "NO PARKING"   | :no_parking
  paid        | "PAID PARKING" | :paid(:unlimited, :not_exempt)
  free        | "FREE PARKING" | :free
}

table When | words: Str               | first: Day | last: Day | from: Int | to: Int {
  always   | "DAILY, ALL DAY"         | mon        | sun       | 0         | 24
  weekdays | "MON-FRI, 8AM-6PM"       | mon        | fri       | 8         | 18
  inside   | "TUE, 8AM-10AM"          | tue        | tue       | 8         | 10
  astride  | "TUE, 7AM-10AM"          | tue        | tue       | 7         | 10
  night    | "SUN, 10PM-9AM NEXT DAY" | sun        | sun       | 22        | 33
  weekend  | "FRI 5PM TO MON 9AM"     | fri        | fri       | 17        | 81
}

data ByHand { heading: Heading, when: When, gives_way: Bool }

test "a file opens just if no line contradicts a higher one, and each is true of some half hour" (
  lines: List<ByHand>,
) {
  // The grid is painted from the bottom line up, so the higher one wins.
  var text = "", blocks = List<samples.Block>()
  for index, line in lines.first_items(5) {
    ByHand { heading, when, gives_way } = line
    text.add("{heading.words}: {when.words}{if gives_way { " (EXCEPT AS ABOVE)" } else { "" }}\n")
    blocks.insert(0, hours(heading.rule, when.first, when.last, when.from, when.to))
    grid = week_of(blocks)
    named = week_of([samples.Block { ..blocks[0], rule: :permit }])
    rules = List
      .filled_by(336, slot => slot)
      .filter(slot => named.rules[slot] == :permit)
      .map(slot => grid.rules[slot])

    if not gives_way and rules.any(rule => rule != heading.rule) {
      expect read_sign(text) fails Unreadable { line_number: index + 1, problem: :contradiction }
      return
    }

    if not rules.has(heading.rule) {
      expect read_sign(text) fails Unreadable { line_number: index + 1, problem: :no_effect }
      return
    }

    expect read_sign(text) == grid
  }
}
