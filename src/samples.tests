// Weeks and signs for the tests of every module.
import random
import ./statement { Period }
import ./week { Day, Rule, Week, all_rules, wrap_slot }

pub const mon = 0
pub const tue = 1
pub const wed = 2
pub const thu = 3
pub const fri = 4
pub const sat = 5
pub const sun = 6

pub const paid_sign = "PAID PARKING: MON-FRI, 9AM-6PM\n"

// The paid sign, after `n` at the cursor's first place.
pub const paid_with_no_parking = """
  NO PARKING: MON, 9AM-9:30AM
  PAID PARKING: MON-FRI, 9AM-6PM (EXCEPT AS ABOVE)

  """

pub const high_street_sign = """
  NO PARKING: MON-FRI, 4PM-6PM
  30 MIN LOADING ONLY: MON-FRI, 7AM-9AM
  PERMIT ONLY: DAILY, 10PM-6AM NEXT DAY
  2 HR PAID PARKING: MON-SAT, 9AM-8PM (EXCEPT AS ABOVE)

  """

pub const late_saturday = """
  2 HR PAID PARKING: MON-FRI, 9AM-8PM
  2 HR PAID PARKING: SAT, 9:30AM-8PM

  """

// It has two tips, for Friday and then for Saturday.
pub const four_lines = """
  NO PARKING: MON-THU, 4PM-6PM
  NO PARKING: FRI, 4:30PM-6PM
  PAID PARKING: SAT, 9AM-NOON
  PAID PARKING: SUN, 10AM-NOON

  """

// Its tip has three changes.
pub const three_late_days = """
  PERMIT ONLY: MON-THU, 9AM-6PM
  PERMIT ONLY: FRI-SUN, 9:30AM-6PM

  """

// Its tip mends Saturday, and the tip after that drops Tuesday's hour.
pub const tuesday_sign = """
  NO PARKING: TUE, 8AM-9AM
  2 HR PAID PARKING: MON-FRI, 9AM-8PM
  2 HR PAID PARKING: SAT, 9:30AM-8PM

  """
pub const saturday_mended = "NO PARKING: TUE, 8AM-9AM\n2 HR PAID PARKING: MON-SAT, 9AM-8PM\n"

// Paints the same hours on each day from `first` to `last`. Hours past 24 fall on the days after.
pub data Block { rule: Rule, first: Day, last: Day, from: Int, to: Int }

pub fn hours(rule: Rule, first: Day, last: Day, from: Int, to: Int) -> Block {
  half_hours(rule, first, last, from * 2, to * 2)
}

pub fn half_hours(rule: Rule, first: Day, last: Day, from: Int, to: Int) -> Block {
  Block { rule, first, last, from, to }
}

// Later blocks are painted over earlier ones.
pub fn week_of(blocks: [Block]) -> Week {
  var painted = Week {}
  for block in blocks {
    for day in block.first..=block.last {
      for time in block.from..block.to { painted.rules[wrap_slot(day * 48 + time)] = block.rule }
    }
  }

  painted
}

// A rule and the period to paint it on.
pub data Stroke { rule: Rule, period: Period }

pub fn painted_with(strokes: [Stroke]) -> Week {
  var painted = Week {}
  for stroke in strokes {
    for slot in stroke.period.slots() { painted.rules[slot] = stroke.rule }
  }

  painted
}

// Some tests name a curb by its seed, so a new rule must stay out of the list that those draw from.
pub const downtown_rules =
  all_rules.filter(rule => rule is not (:time_limited(_, _) | :paid(_, :exempt)))

// A curb such as an officer might paint: a few blocks on the usual days, which often overlap, and
// sometimes one rule underneath them all.
pub fn ordinary_curb(seed: u64, choices: [Rule] = downtown_rules) -> Week {
  rules = choices + List.filled(4, Rule.no_parking) + List.filled(2, Rule.permit)
  spans = [(mon, fri), (mon, fri), (mon, sat), (mon, sun), (sat, sun), (wed, wed)]
  var generator = random.new(seed), blocks = List<Block>()
  if generator.below(3) == 0 {
    blocks.push(hours(rules[generator.below(rules.size)], mon, sun, 0, 24))
  }

  for _ in 0..2 + generator.below(3) {
    rule = rules[generator.below(rules.size)]
    (first, last) = spans[generator.below(spans.size)]
    from = 10 + generator.below(32)
    blocks.push(half_hours(rule, first, last, from, from + 2 + generator.below(22)))
  }

  week_of(blocks)
}

// Each half hour gets one of these rules at random, which is as ragged as a grid can be.
pub fn noise(seed: u64, rules: [Rule]) -> Week {
  var generator = random.new(seed), painted = Week {}
  for edit rule in painted.rules { rule = rules[generator.below(rules.size)] }
  painted
}

// The curb with a slip of the hand: one period begins or ends up to an hour off, on up to three of
// the days that have it.
pub fn with_a_slip(curb: Week, seed: u64) -> Week {
  var generator = random.new(seed), slipped = copy curb
  edges = List.filled_by(336, slot => slot).filter(slot => is_edge(curb, slot))
  edge = generator.choice(edges) else return slipped
  var days = edges_like(curb, edge)
  generator.shuffle(edit days)
  shift = [-2, -1, 1, 2][generator.below(4)]
  with_edges_moved(curb, days.first_items(1 + generator.below(3)), shift)
}

fn rules_around(curb: Week, slot: Int) -> (Rule, Rule) {
  (curb.rules[(slot + 335) % 336], curb.rules[slot])
}

fn is_edge(curb: Week, slot: Int) -> Bool { rules_around(curb, slot).0 != curb.rules[slot] }

// The same two rules meet at the same time of day.
fn edges_like(curb: Week, edge: Int) -> List<Int> {
  List
    .filled_by(7, day => day * 48 + edge % 48)
    .filter(slot => rules_around(curb, slot) == rules_around(curb, edge))
}

// `shift` is in half hours, and is negative for earlier.
fn with_edges_moved(curb: Week, edges: [Int], shift: Int) -> Week {
  var moved = copy curb
  for edge in edges {
    (earlier, later) = rules_around(curb, edge)
    for slot in edge + shift..edge { moved.rules[(slot + 336) % 336] = later }
    for slot in edge..edge + shift { moved.rules[slot % 336] = earlier }
  }

  moved
}
