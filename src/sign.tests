import ./samples {
  Block, Stroke, fri, half_hours, hours, mon, noise, painted_with, sat, sun, thu, tue, wed, week_of,
}
import ./slot_set { SlotSet }
import ./week { Rule, Slot, all_rules }

const paid = Rule.paid(:unlimited, :not_exempt)

fn lines_for(blocks: [Block]) -> List<Text> {
  Sign(week_of(blocks)).text.lines().map(line => copy line)
}

test "a free curb needs no sign, and one rule needs one line" {
  expect lines_for([]).is_empty()
  expect lines_for([hours(:no_parking, mon, sun, 0, 24)]) == ["NO PARKING: AT ALL TIMES"]
}

test "a high street, with the strictest rules first" {
  expect lines_for([
    hours(:permit, mon, sun, 22, 30),
    hours(:paid(:two_hours, :not_exempt), mon, sat, 9, 20),
    hours(:loading(:half_hour), mon, fri, 7, 9),
    hours(:no_parking, mon, fri, 16, 18),
  ])
    == [
      "NO PARKING: MON-FRI, 4PM-6PM",
      "30 MIN LOADING ONLY: MON-FRI, 7AM-9AM",
      "PERMIT ONLY: DAILY, 10PM-6AM NEXT DAY",
      "2 HR PAID PARKING: MON-SAT, 9AM-8PM (EXCEPT AS ABOVE)",
    ]
}

const morning_rush = hours(:no_parking, mon, fri, 7, 9)
const evening_rush = hours(:no_parking, mon, fri, 16, 18)

test "no parking stays on top, though it would take one line at the bottom" {
  expect lines_for([
    hours(:paid(:two_hours, :not_exempt), mon, sat, 8, 20),
    hours(:permit, mon, fri, 20, 30),
    morning_rush,
    evening_rush,
  ])
    == [
      "NO PARKING: MON-FRI, 7AM-9AM",
      "NO PARKING: MON-FRI, 4PM-6PM",
      "PERMIT ONLY: MON-FRI, 8PM-6AM NEXT DAY",
      "2 HR PAID PARKING: MON-SAT, 8AM-8PM (EXCEPT AS ABOVE)",
    ]

  expect lines_for([
    half_hours(:paid(:four_hours, :not_exempt), mon, sat, 17, 38),
    hours(:loading(:quarter_hour), mon, fri, 9, 11),
    morning_rush,
    evening_rush,
  ])
    == [
      "NO PARKING: MON-FRI, 7AM-9AM",
      "NO PARKING: MON-FRI, 4PM-6PM",
      "15 MIN LOADING ONLY: MON-FRI, 9AM-11AM",
      "4 HR PAID PARKING: MON-SAT, 8:30AM-7PM (EXCEPT AS ABOVE)",
    ]
}

test "a limit comes before no limit" {
  expect lines_for([
    hours(:paid(:two_hours, :not_exempt), mon, sat, 8, 18),
    hours(paid, sun, sun, 10, 18),
  ]) == ["2 HR PAID PARKING: MON-SAT, 8AM-6PM", "PAID PARKING: SUN, 10AM-6PM"]
}

test "when one rule goes last to save lines, the rest keep their order" {
  expect lines_for([
    hours(:permit, mon, sun, 0, 24),
    hours(:paid(:two_hours, :not_exempt), mon, sat, 8, 20),
    hours(:loading(:half_hour), mon, fri, 9, 11),
    morning_rush,
    evening_rush,
  ])
    == [
      "NO PARKING: MON-FRI, 7AM-9AM",
      "NO PARKING: MON-FRI, 4PM-6PM",
      "30 MIN LOADING ONLY: MON-FRI, 9AM-11AM",
      "2 HR PAID PARKING: MON-SAT, 8AM-8PM (EXCEPT AS ABOVE)",
      "PERMIT ONLY: ALL OTHER TIMES",
    ]
}

test "free time doesn't go above a rule just to save letters" {
  expect lines_for([
    hours(:paid(:two_hours, :not_exempt), mon, sun, 0, 24),
    hours(:loading(:unlimited), mon, fri, 8, 19),
    hours(:free, mon, fri, 19, 24),
  ])
    == [
      "LOADING ONLY: MON-FRI, 8AM-7PM",
      "2 HR PAID PARKING: MON-FRI, 12AM-8AM",
      "2 HR PAID PARKING: SAT & SUN, ALL DAY",
    ]
}

test "a stricter rule goes last if that saves lines" {
  expect lines_for([
    hours(:no_parking, mon, sun, 0, 24),
    hours(:loading(:unlimited), mon, fri, 10, 12),
  ]) == ["LOADING ONLY: MON-FRI, 10AM-NOON", "NO PARKING: ALL OTHER TIMES"]
}

test "a free hole in a block is an exception" {
  expect lines_for([hours(paid, mon, fri, 9, 18), hours(:free, wed, wed, 12, 14)])
    == ["FREE PARKING: WED, NOON-2PM", "PAID PARKING: MON-FRI, 9AM-6PM (EXCEPT AS ABOVE)"]
}

test "free time is stated only if that saves a line" {
  blocks = [
    hours(:permit, mon, sun, 0, 24),
    hours(:free, tue, tue, 9, 12),
    hours(:free, thu, thu, 9, 12),
    hours(:free, sat, sat, 9, 12),
    hours(:no_parking, wed, wed, 3, 4),
  ]

  expect lines_for(blocks) == [
    "NO PARKING: WED, 3AM-4AM",
    "PERMIT ONLY: WED, FRI, SUN & MON, ALL DAY (EXCEPT AS ABOVE)",
    "PERMIT ONLY: MON-SAT, NOON-9AM NEXT DAY (EXCEPT AS ABOVE)",
  ]

  expect lines_for(blocks + [hours(:free, mon, fri, 20, 22)]) == [
    "NO PARKING: WED, 3AM-4AM",
    "FREE PARKING: MON-FRI, 8PM-10PM",
    "FREE PARKING: TUE, THU & SAT, 9AM-NOON",
    "PERMIT ONLY: ALL OTHER TIMES",
  ]
}

test "periods cross midnight and the end of the week" {
  expect lines_for([hours(:no_parking, sun, sun, 23, 25)]) == ["NO PARKING: SUN, 11PM-1AM NEXT DAY"]
  expect lines_for([hours(:permit, fri, fri, 18, 78)]) == ["PERMIT ONLY: FRI 6PM TO MON 6AM"]
}

test "the check refuses a sign that's wrong by half an hour, or can't be read" {
  mornings = week_of([hours(:permit, mon, mon, 9, 12)])
  expect reads_as("PERMIT ONLY: MON, 9AM-NOON", mornings)
  expect not reads_as(each("PERMIT ONLY: MON, 9AM-12:30PM", "PERMIT ONLY", ""), mornings)
}

fn expect_exact(week: Week) {
  sign = Sign(week)
  expect reading.read_sign(sign.text) == week
  expect sign.text.lines().size == sign.line_count()

  // No line could be left out.
  lines = sign.text.lines()
  for index, _ in lines {
    expect not reads_as((lines[..index] + lines[index + 1..]).join("\n"), week)
  }

  // It's never longer than a plain list of the periods.
  plain = all_rules
    .filter(rule => rule != :free)
    .sum(rule => SlotSet.of_rule(week, rule).stretches().size)
  expect sign.line_count() <= max(plain, 1)
}

test "any painted grid reads back" (strokes: List<Stroke>) { expect_exact(painted_with(strokes)) }

// Holes in a block are worth stating, and a gap of the same length between two blocks isn't.
test "a grid with holes and gaps reads back, and needs every line" (
  holes: [Slot; 4],
  is_an_hour: Bool,
) {
  length = if is_an_hour { 2 } else { 1 }
  var blocks: List<Block> = [
    hours(paid, mon, sat, 6, 22),
    half_hours(:permit, sun, sun, 10, 20),
    half_hours(:no_parking, sun, sun, 20 + length, 30),
  ]

  for hole in holes {
    blocks.push(half_hours(:free, mon, mon, hole, hole + length))
  }

  expect_exact(week_of(blocks))
}

test "a grid of noise reads back" {
  few = [Rule.free, Rule.no_parking, paid, paid, paid, paid, paid, paid]
  for seed in 0..u64(10) {
    for rules in [few[..2], few[1..3], few[..3], few[..], all_rules[..]] {
      expect_exact(noise(seed, rules))
    }
  }
}

test "any one period takes one line" (period: statement.Period) {
  expect Sign(painted_with([Stroke { rule: :permit, period }])).line_count() == 1
}

test "a rule painted over another takes a line each" (
  under: statement.Period,
  over: statement.Period,
) {
  strokes = [Stroke { rule: :permit, period: under }, Stroke { rule: paid, period: over }]
  expect Sign(painted_with(strokes)).line_count() <= 2
}

test "a gap that no line runs over gets no line of its own" {
  needed = """
    NO PARKING: MON-SAT, 6PM-8:30PM
    FREE PARKING: MON-THU, 7:30AM-9:30AM
    PERMIT ONLY: THU 4AM TO WED 4:30PM (EXCEPT AS ABOVE)
    """
  expect Sign(reading.read_sign(needed)).text.trim() == needed
}
