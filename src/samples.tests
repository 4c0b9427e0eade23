// Weeks for the tests of every module.
import random
import ./statement { Period }
import ./week { Day, Rule, Week, all_rules, wrap_slot }

pub const mon = 0
pub const tue = 1
pub const wed = 2
pub const thu = 3
pub const fri = 4
pub const sat = 5
pub const sun = 6

// Paints the same hours on each day from `first` to `last`. Hours past 24 fall on the days after.
pub data Block { rule: Rule, first: Day, last: Day, from: Int, to: Int }

pub fn hours(rule: Rule, first: Day, last: Day, from: Int, to: Int) -> Block {
  half_hours(rule, first, last, from * 2, to * 2)
}

pub fn half_hours(rule: Rule, first: Day, last: Day, from: Int, to: Int) -> Block {
  Block { rule, first, last, from, to }
}

// Later blocks are painted over earlier ones.
pub fn week_of(blocks: [Block]) -> Week {
  var painted = Week {}
  for block in blocks {
    for day in block.first..=block.last {
      for time in block.from..block.to { painted.rules[wrap_slot(day * 48 + time)] = block.rule }
    }
  }

  painted
}

// A rule and the period to paint it on.
pub data Stroke { rule: Rule, period: Period }

pub fn painted_with(strokes: [Stroke]) -> Week {
  var painted = Week {}
  for stroke in strokes {
    for slot in stroke.period.slots() { painted.rules[slot] = stroke.rule }
  }

  painted
}

// A curb such as an officer might paint: a few blocks on the usual days, which often overlap, and
// sometimes one rule underneath them all.
pub fn ordinary_curb(seed: u64) -> Week {
  rules = all_rules + List.filled(4, Rule.no_parking) + List.filled(2, Rule.permit)
  spans = [(mon, fri), (mon, fri), (mon, sat), (mon, sun), (sat, sun), (wed, wed)]
  var generator = random.new(seed), blocks = List<Block>()
  if generator.below(3) == 0 {
    blocks.push(hours(rules[generator.below(rules.size)], mon, sun, 0, 24))
  }

  for _ in 0..2 + generator.below(3) {
    rule = rules[generator.below(rules.size)]
    (first, last) = spans[generator.below(spans.size)]
    from = 10 + generator.below(32)
    blocks.push(half_hours(rule, first, last, from, from + 2 + generator.below(22)))
  }

  week_of(blocks)
}

// Each half hour gets one of these rules at random, which is as ragged as a grid can be.
pub fn noise(seed: u64, rules: [Rule]) -> Week {
  var generator = random.new(seed), painted = Week {}
  for edit rule in painted.rules { rule = rules[generator.below(rules.size)] }
  painted
}
