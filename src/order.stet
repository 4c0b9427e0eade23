// The order of a sign's lines. A driver reads from the top, so the strictest rule belongs there.
import ./statement { Statement }
import ./week { Limit, Permits, Rule, Week }

// The spec functions say the rule apart from the code below and from `Rule.rank`. Don't merge them.
pub spec fn has_no_misplaced_rule(lines: [Statement], week: Week) -> Bool {
  every at in 1..lines.size { may_follow(lines, lines[at].rule, lines[at - 1].rule, week) }
}

spec fn may_follow(lines: [Statement], rule: Rule, after: Rule, week: Week) -> Bool {
  place(after) <= place(rule)
    or any line in lines { line.rule == rule and makes_exception(line, after, week) }
}

spec fn makes_exception(line: Statement, rule: Rule, week: Week) -> Bool {
  line.has_exceptions
    and any slot in 0..336 { line.period.holds(slot) and week.rules[slot] == rule }
}

// From the strictest down.
spec fn place(rule: Rule) -> Int {
  match rule {
    :no_parking => 0
    :loading(limit) => 100 + 10 * place_of_limit(limit)
    :permit => 200
    :paid(limit, permits) => 300 + 10 * place_of_limit(limit) + place_of_permits(permits)
    :time_limited(limit, permits) => 400 + 10 * place_of_limit(limit) + place_of_permits(permits)
    :free => 500
  }
}

spec fn place_of_permits(permits: Permits) -> Int {
  if permits == :exempt { 1 } else { 0 }
}

spec fn place_of_limit(limit: Limit) -> Int {
  match limit {
    :quarter_hour => 0
    :half_hour => 1
    :one_hour => 2
    :two_hours => 3
    :three_hours => 4
    :four_hours => 5
    :unlimited => 6
  }
}

// Swaps each misplaced rule with the one above it. Neither gives way to the other, so every line
// still means what it did, provided that each rule's lines are together.
pub fn lift_misplaced(take lines: List<Statement>, week: Week) -> List<Statement> {
  claim has_no_misplaced_rule(result, week)
  claim result.size == (old lines).size

  while first_misplaced(lines, week) is some(at) {
    (upper, lower) = (lines[at - 1].rule, lines[at].rule)
    first = lines.find_where(line => line.rule == upper) else panic("it has a line")
    last = lines.find_last_where(line => line.rule == lower) else panic("it has a line")
    lines[first..last + 1].sort_by(line => line.rule.rank())
  }

  lines
}

fn first_misplaced(lines: [Statement], week: Week) -> Size? {
  for at in 1..lines.size {
    if is_misplaced(lines, lines[at].rule, lines[at - 1].rule, week) { return at }
  }

  none
}

// A rule may come straight after a milder one only if one of its lines gives way to that rule.
fn is_misplaced(lines: [Statement], rule: Rule, after: Rule, week: Week) -> Bool {
  claim result == not may_follow(lines, rule, after, week)

  rule.rank() < after.rank()
    and not lines.any(line => line.rule == rule and gives_way(line, after, week))
}

fn gives_way(line: Statement, to: Rule, week: Week) -> Bool {
  claim result == makes_exception(line, to, week)

  line.has_exceptions and line.period.slots().any(slot => week.rules[slot] == to)
}
