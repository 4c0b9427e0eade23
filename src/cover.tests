import ./samples { Block, fri, hours, mon, sat, sun, wed, week_of }
import ./wording { period_text }

// The periods for the paid time, which may overlap the no-parking time.
fn paid_periods(blocks: [Block]) -> List<Text> {
  needed = SlotSet.of_rule(week_of(blocks), paid)
  allowed = needed.union(SlotSet.of_rule(week_of(blocks), :no_parking))
  cover(needed, allowed).map(period => period_text(period))
}

const paid = week.Rule.paid(:unlimited, :not_exempt)

test "days with the same hours share a period" {
  expect paid_periods([]).is_empty()
  expect paid_periods([hours(paid, mon, fri, 9, 18)]) == ["MON-FRI, 9AM-6PM"]
  expect paid_periods([hours(paid, mon, sun, 0, 24)]) == ["AT ALL TIMES"]
  expect paid_periods([hours(paid, sat, sun, 0, 24)]) == ["SAT & SUN, ALL DAY"]
}

test "nights and weekends aren't split at midnight" {
  expect paid_periods([hours(paid, fri, sun, 22, 30)]) == ["FRI-SUN, 10PM-6AM NEXT DAY"]
  expect paid_periods([hours(paid, fri, fri, 18, 78)]) == ["FRI 6PM TO MON 6AM"]
}

test "a day with other hours doesn't split the rest" {
  expect paid_periods([hours(paid, mon, fri, 9, 18), hours(paid, sat, sat, 9, 12)])
    == ["MON-FRI, 9AM-6PM", "SAT, 9AM-NOON"]
  expect paid_periods([hours(paid, mon, fri, 9, 18), hours(paid, wed, wed, 7, 21)])
    == ["MON-FRI EXCEPT WED, 9AM-6PM", "WED, 7AM-9PM"]
}

test "a period overlaps another rule only where that saves a line" {
  expect paid_periods([hours(paid, mon, fri, 9, 18), hours(:no_parking, wed, wed, 12, 14)])
    == ["MON-FRI, 9AM-6PM"]
  expect paid_periods([hours(:no_parking, mon, sat, 0, 24), hours(paid, mon, fri, 9, 18)])
    == ["MON-FRI, 9AM-6PM"]
}

fn union_of(periods: [Period]) -> SlotSet {
  var set = SlotSet()
  for period in periods { set = set.union(SlotSet.of_period(period)) }
  set
}

test "it holds all that's needed and only what's allowed" (
  wanted: List<Period>,
  above: List<Period>,
) {
  allowed = union_of(wanted).union(union_of(above))
  needed = allowed.without(union_of(above))
  covered = union_of(cover(needed, allowed))
  expect needed.without(covered).is_empty() and covered.without(allowed).is_empty()
}

test "three periods never come back as more" (a: Period, b: Period, c: Period) {
  needed = union_of([a, b, c])
  expect cover(needed, needed).size <= 3
}
