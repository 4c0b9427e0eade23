// These judge a sign by its text, and by trying other orders one by one.
import random
import ./cover { cover }
import ./reading
import ./samples {
  Block, Stroke, downtown_rules, half_hours, noise, ordinary_curb, painted_with, week_of,
}
import ./sign { Sign }
import ./week { all_rules }

const strictest_first: List<Text> = [
  "NO PARKING",
  "15 MIN LOADING ONLY",
  "30 MIN LOADING ONLY",
  "1 HR LOADING ONLY",
  "2 HR LOADING ONLY",
  "3 HR LOADING ONLY",
  "4 HR LOADING ONLY",
  "LOADING ONLY",
  "PERMIT ONLY",
  "15 MIN PAID PARKING",
  "15 MIN PAID PARKING, PERMITS EXEMPT",
  "30 MIN PAID PARKING",
  "30 MIN PAID PARKING, PERMITS EXEMPT",
  "1 HR PAID PARKING",
  "1 HR PAID PARKING, PERMITS EXEMPT",
  "2 HR PAID PARKING",
  "2 HR PAID PARKING, PERMITS EXEMPT",
  "3 HR PAID PARKING",
  "3 HR PAID PARKING, PERMITS EXEMPT",
  "4 HR PAID PARKING",
  "4 HR PAID PARKING, PERMITS EXEMPT",
  "PAID PARKING",
  "PAID PARKING, PERMITS EXEMPT",
  "15 MIN PARKING",
  "15 MIN PARKING, PERMITS EXEMPT",
  "30 MIN PARKING",
  "30 MIN PARKING, PERMITS EXEMPT",
  "1 HR PARKING",
  "1 HR PARKING, PERMITS EXEMPT",
  "2 HR PARKING",
  "2 HR PARKING, PERMITS EXEMPT",
  "3 HR PARKING",
  "3 HR PARKING, PERMITS EXEMPT",
  "4 HR PARKING",
  "4 HR PARKING, PERMITS EXEMPT",
  "FREE PARKING",
]

test "the ranks follow that list" {
  expect all_rules.sorted_by(rule => rule.rank()).map(rule => rule.heading()) == strictest_first
}

fn position(rule: Rule) -> Size {
  strictest_first.find(rule.heading()) else panic("it's listed")
}

fn positions(rules: [Rule]) -> List<Size> { rules.map(rule => position(rule)) }

fn rule_of(line: Str) -> Rule {
  all_rules.first_where(rule => rule.heading() == line.cut(':').0) else panic("no rule in {line}")
}

// From the top, once for each run of lines.
fn rules_on(sign: Sign) -> List<Rule> {
  var rules = sign.text.lines().map(line => rule_of(line))
  rules.dedup()
  rules
}

// The time that a rule's lines name, before they give way to anything.
fn time_named(sign: Sign, rule: Rule) -> SlotSet {
  lines = sign.text.lines().filter(line => rule_of(line) == rule)
  named = reading.read_sign(lines.map(line => "NO PARKING:{line.cut(':').1 else ""}\n").join(""))
  SlotSet.of_rule(named, :no_parking)
}

// How many lines it takes to state the sign's time for these rules, in this order.
fn lines_in(order: [Rule], sign: Sign) -> Int {
  var count = 0, above = SlotSet()
  for rule in order {
    own = SlotSet.of_rule(sign.week, rule)
    needed = if rule == :free { own.intersection(time_named(sign, rule)) } else { own }
    count += cover(needed, above.union(own)).size
    above = above.union(needed)
  }

  count
}

fn orders_of(rules: [Rule]) -> List<List<Rule>> {
  if rules.is_empty() { return [[]] }
  rules.flat_map(first => {
    orders_of(rules.filter(rule => rule != first)).map(rest => [first] + rest)
  })
}

// This holds of every sign, however ragged.
fn expect_in_order(sign: Sign) {
  rules = rules_on(sign)
  expect Set.of(rules).size == rules.size  // A rule's lines stay together.

  for at in 1..rules.size {
    (upper, lower) = (rules[at - 1], rules[at])
    if position(lower) < position(upper) {
      expect not time_named(sign, lower).intersection(SlotSet.of_rule(sign.week, upper)).is_empty()
    }
  }

  strict = rules.filter(rule => rule != :free).sorted_by(rule => position(rule))
  expect rules == strict or sign.line_count() < lines_in(strict, sign)
}

// Any order that has a stricter rule higher up takes more lines, and so does dropping free time.
fn expect_best_order(sign: Sign) {
  expect_in_order(sign)

  rules = rules_on(sign)
  var rivals = orders_of(rules).filter(order => positions(order) < positions(rules))
  if rules.has(:free) {
    rivals.append(orders_of(rules.filter(rule => rule != :free)))
  }

  for order in rivals { expect lines_in(order, sign) > sign.line_count() }
}

test "on an ordinary curb, no rule stands below a milder one without need" {
  rules = each(downtown_rules, all_rules)
  for seed in 0..u64(300) { expect_best_order(Sign(ordinary_curb(seed, rules))) }
}

test "on any grid of a few periods, no rule stands below a milder one without need" (
  strokes: List<Stroke>,
) {
  expect_best_order(Sign(painted_with(strokes.first_items(5))))
}

// Blocks that cut into each other, on a curb that has no free time, leave the most to the order.
fn crowded_blocks(seed: u64, rule_count: Int) -> List<Block> {
  spans = [(0, 4), (0, 5), (0, 6), (5, 6), (5, 5), (2, 2)]
  var generator = random.new(seed), rules = all_rules.filter(rule => rule != :free)
  generator.shuffle(edit rules)

  var blocks: List<Block> = [half_hours(rules[0], 0, 6, 0, 48)]
  for index in 1..9 {
    rule = rules[index % rule_count]
    (first, last) = spans[generator.below(spans.size)]
    from = 16 + generator.below(16)
    blocks.push(half_hours(rule, first, last, from, from + 2 + generator.below(16)))
  }

  blocks
}

// The blocks themselves are a sign, with the last on top, so this needs no search to judge by.
test "a sign has no more lines than the blocks that were painted" {
  for seed in 0..u64(500) {
    blocks = crowded_blocks(seed, rule_count: 9)
    expect Sign(week_of(blocks)).line_count() <= blocks.size
  }
}

test "on a crowded curb, no rule stands below a milder one without need" (seed: u64) {
  expect_best_order(Sign(week_of(crowded_blocks(seed, rule_count: 4))))
}

test "any painted grid leaves the order only to save a line" (strokes: List<Stroke>) {
  expect_in_order(Sign(painted_with(strokes)))
}

test "a grid of noise leaves the order only to save a line" {
  for seed in 0..u64(5) {
    for rules in [all_rules[..3], downtown_rules[12..], downtown_rules[..], all_rules[..]] {
      expect_in_order(Sign(noise(seed, rules)))
    }
  }
}

// The search seldom leaves anything to lift, so this begins with lines in any order.
test "lifting misplaced rules changes no rule, and keeps each one's lines together" (
  strokes: List<Stroke>,
) {
  var lines = List<Statement>()
  for rule, own in strokes.group_by(stroke => stroke.rule) {
    for stroke in own {
      lines.push(Statement { rule, period: stroke.period, has_exceptions: true })
    }
  }

  week = read_back(lines)
  var lifted = lift_misplaced(lines, week)
  expect read_back(lifted) == week

  lifted.dedup_by(line => line.rule)
  expect Set.of(lifted.map(line => line.rule)).size == lifted.size
}

// A drawn line may be wholly hidden by those above it, which a sign can't have. So each is read by
// itself, and the higher one wins.
fn read_back(lines: [Statement]) -> Week {
  var grid = Week {}
  for line in reverse lines {
    named = reading.read_sign(wording.statement_text(Statement { ..line, rule: :no_parking }))
    SlotSet.of_rule(named, :no_parking).each(slot => grid.rules[slot] = line.rule)
  }

  grid
}

// Each of these takes a line more if the search for few lines breaks its ties by rank.
test "putting a sign in order doesn't cost it a line" {
  text = each(
    """
      LOADING ONLY: MON & FRI, 11AM-9:30PM
      LOADING ONLY: TUE-THU, 11AM-10:30PM
      2 HR LOADING ONLY: MON-SAT, 8AM-4:30PM (EXCEPT AS ABOVE)
      30 MIN PAID PARKING: ALL OTHER TIMES
      """,
    """
      LOADING ONLY: MON-FRI, 2:30PM-5PM
      PAID PARKING: DAILY, 6AM-9:30AM
      PAID PARKING: DAILY, 10AM-11:30AM
      2 HR PAID PARKING: MON-FRI, 9:30AM-5:30PM (EXCEPT AS ABOVE)
      PERMIT ONLY: ALL OTHER TIMES
      """,
  )

  sign = Sign(reading.read_sign(text))
  expect sign.line_count() == text.lines().size
  expect_best_order(sign)
}
