import ./reading
import ./samples {
  Block, Stroke, fri, half_hours, hours, mon, ordinary_curb, painted_with, sat, sun, thu, tue, wed,
  week_of, with_a_slip,
}
import ./wording { period_text }

const paid = Rule.paid(:unlimited, :not_exempt)
const weekdays = hours(paid, mon, fri, 9, 18)

// The sign that each suggestion would lead to.
fn offers(blocks: [Block]) -> List<Text> {
  suggestions_for(Sign(week_of(blocks))).map(suggestion => copy suggestion.after.text.trim())
}

test "a tidy sign has nothing to suggest" {
  expect offers([]).is_empty()
  expect offers([weekdays, hours(:no_parking, wed, wed, 2, 4)]).is_empty()
}

test "one day's odd start is brought into line" {
  expect offers([weekdays, half_hours(paid, wed, wed, 17, 18)])[0]
    == "PAID PARKING: MON-FRI, 9AM-6PM"
}

test "the weekend's hours can match the week's at both ends" {
  expect offers([weekdays, half_hours(paid, sat, sun, 19, 35)]) == ["PAID PARKING: DAILY, 9AM-6PM"]
}

test "either group of days can give way, and the smaller change comes first" {
  expect offers([hours(paid, mon, thu, 9, 18), half_hours(paid, fri, sat, 18, 37)])
    == ["PAID PARKING: MON-SAT, 9AM-6PM", "PAID PARKING: MON-SAT, 9AM-6:30PM"]
}

test "a gap at the end of the week is closed" {
  nights = [hours(:permit, mon, sun, 22, 30), half_hours(:free, sun, sun, 47, 49)]
  [suggestion] = suggestions_for(Sign(week_of(nights))) else panic("expected one")
  expect suggestion.after.text == "PERMIT ONLY: DAILY, 10PM-6AM NEXT DAY\n"
  expect suggestion.changes().map(change => (period_text(change.when()), change.from, change.to))
    == [("SUN, 11:30PM-12:30AM NEXT DAY", Rule.free, Rule.permit)]
}

// No line of this sign names 6PM-6:30PM by itself, so dropping or merging lines doesn't find it.
test "an edge is moved on all the days that have it, whatever the sign's lines are" {
  blocks = [
    half_hours(:paid(:two_hours, :not_exempt), mon, fri, 24, 31),
    hours(:permit, mon, sun, 18, 30),
    hours(:loading(:unlimited), mon, fri, 9, 12),
    hours(:no_parking, mon, fri, 7, 9),
    half_hours(:no_parking, mon, fri, 31, 37),
    hours(:no_parking, tue, tue, 12, 14),
  ]

  sign = Sign(week_of(blocks))
  [weekend, weekday] = suggestions_for(sign) else panic("expected two")
  expect [sign, weekend.after, weekday.after].map(shown => Int(shown.line_count())) == [6, 5, 5]
  expect weekend.after.week == week_of(blocks + [half_hours(:free, sat, sun, 36, 37)])
  expect weekday.after.week == week_of(blocks + [half_hours(:permit, mon, fri, 36, 37)])
}

test "a suggestion's sign has the strictest rule first" {
  limited = hours(:paid(:two_hours, :not_exempt), mon, sat, 8, 18)
  expect offers([limited, hours(paid, sun, sun, 10, 18), hours(:permit, wed, wed, 2, 3)])
    == ["2 HR PAID PARKING: MON-SAT, 8AM-6PM\nPAID PARKING: SUN, 10AM-6PM"]
}

test "more than an hour of a day isn't small" {
  expect offers([weekdays, half_hours(paid, sat, sat, 18, 34)]).size == 1
  expect offers([weekdays, half_hours(paid, sat, sat, 18, 33)]).is_empty()
}

test "more than three hours of the week isn't small" {
  expect offers([hours(:no_parking, mon, wed, 8, 9)]) == [""]
  expect offers([half_hours(:no_parking, mon, sun, 16, 17)]).is_empty()
}

test "a suggestion alters exactly what it lists" (
  strokes: List<Stroke>,
  speck: week.Slot,
  rule: Rule,
) {
  var before = painted_with(strokes.first_items(6))
  before.rules[speck] = rule
  for suggestion in suggestions_for(Sign(before)) {
    var after = copy before
    for change in suggestion.changes() {
      for slot in change.when().slots() {
        expect after.rules[slot] == change.from and change.from != change.to
        after.rules[slot] = change.to
      }
    }

    expect after == suggestion.after.week
    expect suggestion.after.text.lines().size < Sign(before).text.lines().size
  }
}

test "a speck beside one period is always noticed" (period: Period, speck: week.Slot) {
  var specked = painted_with([Stroke { rule: paid, period }])
  specked.rules[speck] = :no_parking
  expect suggestions_for(Sign(specked)).any(suggestion => suggestion.after.line_count() <= 1)
}

// The fewest lines that she can get to by approving a suggestion, or by keeping the sign.
fn fewest_lines_offered(sign: Sign) -> Size {
  if suggestions_for(sign).first() is some(tip) {
    tip.after.line_count()
  } else {
    sign.line_count()
  }
}

test "a tip is found even where dropping or merging the sign's lines finds none" {
  sign = Sign(ordinary_curb(each(u64(702), 2435, 2949)))
  expect fewest_lines_offered(sign) == sign.line_count() - 1
}

// The first search takes six lines for both grids, and only the second finds five for the tidy one.
test "a change is suggested even if its line is saved only once the sign is in order" {
  sign = Sign(reading.read_sign("""
    30 MIN PAID PARKING: MON-SAT, 6PM-10PM
    30 MIN PAID PARKING: SAT & SUN, 6:30PM-11:30PM
    1 HR PAID PARKING: MON, 6:30AM-7:30AM
    1 HR PAID PARKING: TUE-FRI, 6:30AM-8:30AM
    LOADING ONLY: DAILY, 10PM-11:30AM NEXT DAY (EXCEPT AS ABOVE)
    2 HR PAID PARKING: ALL OTHER TIMES
    """))
  expect sign.line_count() == 6 and fewest_lines_offered(sign) == 5
}

test "a short period that some days lack is repeated on them" {
  blocks = [
    half_hours(:paid(:half_hour, :not_exempt), mon, sat, 13, 26),
    half_hours(:no_parking, sat, sun, 20, 29),
    half_hours(:loading(:half_hour), mon, sat, 36, 39),
    half_hours(:loading(:half_hour), wed, sat, 25, 26),
    hours(:paid(:two_hours, :not_exempt), mon, sat, 13, 18),
  ]

  repeated = week_of(blocks + [half_hours(:loading(:half_hour), mon, tue, 25, 26)])
  expect suggestions_for(Sign(week_of(blocks))).any(offer => offer.after.week == repeated)
}

// Taking the slip back is a small change, so a suggestion is known to exist. The search may still
// miss one, and the seeds are fixed so that this fails only if it gets worse.
test "the lines that a slip costs an ordinary curb are offered back" {
  set_time_limit(120s)
  rules = each(samples.downtown_rules, week.all_rules)
  var costly_slips = 0
  for seed in 0..u64(150) {
    curb = ordinary_curb(seed, rules)
    (tidy, slipped) = (Sign(curb), Sign(with_a_slip(curb, seed + 1000)))
    if slipped.line_count() <= tidy.line_count() { continue }

    costly_slips += 1
    expect fewest_lines_offered(slipped) <= tidy.line_count()
  }

  expect costly_slips >= 100
}
