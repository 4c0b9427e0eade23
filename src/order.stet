// The order of a sign's lines. A driver reads from the top, so the strictest rule belongs there.
import ./statement { Statement }
import ./week { Rule, Week }

pub spec fn has_no_misplaced_rule(lines: [Statement], week: Week) -> Bool {
  every at in 1..lines.size {
    not is_misplaced(lines, lines[at].rule, lines[at - 1].rule, week)
  }
}

// A rule may come straight after a milder one only if one of its lines gives way to that rule.
fn is_misplaced(lines: [Statement], rule: Rule, after: Rule, week: Week) -> Bool {
  rule.rank() < after.rank()
    and not lines.any(line => line.rule == rule and gives_way(line, after, week))
}

fn gives_way(line: Statement, to: Rule, week: Week) -> Bool {
  line.has_exceptions and line.period.slots().any(slot => week.rules[slot] == to)
}
