// The order of a sign's lines. A driver reads from the top, so the strictest rule belongs there.
import ./draft { Draft }
import ./layers { Layer, Waiting, all_waiting, statements_of }
import ./slot_set { SlotSet }
import ./statement { Statement, week_under }
import ./week { Limit, Permits, Rank, Rule, Week }
import ./wording

// How many times the search for a stricter order places a layer, before it gives up.
const max_placings = 200

// The spec functions say the rule apart from the code below and from `Rule.rank`. Don't merge them.
pub spec fn has_no_misplaced_rule(lines: [Statement], week: Week) -> Bool {
  every at in 1..lines.size { may_follow(lines, lines[at].rule, lines[at - 1].rule, week) }
}

spec fn may_follow(lines: [Statement], rule: Rule, after: Rule, week: Week) -> Bool {
  place(after) <= place(rule)
    or any line in lines { line.rule == rule and makes_exception(line, after, week) }
}

spec fn makes_exception(line: Statement, rule: Rule, week: Week) -> Bool {
  line.has_exceptions
    and any slot in 0..336 { line.period.holds(slot) and week.rules[slot] == rule }
}

// From the strictest down.
spec fn place(rule: Rule) -> Int {
  match rule {
    :no_parking => 0
    :loading(limit) => 100 + 10 * place_of_limit(limit)
    :permit => 200
    :paid(limit, permits) => 300 + 10 * place_of_limit(limit) + place_of_permits(permits)
    :time_limited(limit, permits) => 400 + 10 * place_of_limit(limit) + place_of_permits(permits)
    :free => 500
  }
}

spec fn place_of_permits(permits: Permits) -> Int {
  if permits == :exempt { 1 } else { 0 }
}

spec fn place_of_limit(limit: Limit) -> Int {
  match limit {
    :quarter_hour => 0
    :half_hour => 1
    :one_hour => 2
    :two_hours => 3
    :three_hours => 4
    :four_hours => 5
    :unlimited => 6
  }
}

// Returns the sign with its stricter rules as high as they can go without costing a line.
pub fn lines_in_order(draft: Draft) -> List<Statement> {
  claim result.size <= draft.line_count()
  claim has_no_misplaced_rule(result, draft.week)

  lines = without_idle_free_lines(reordered(draft) else copy draft.lines, draft.week)

  // Lifting moves nothing unless the grid was too ragged for the search.
  lift_misplaced(lines, draft.week)
}

// A free layer has every gap of some lengths, but only those that a line runs over need stating.
fn without_idle_free_lines(take lines: List<Statement>, week: Week) -> List<Statement> {
  claim result.size <= (old lines).size

  for index in reverse 0..lines.size {
    if lines[index].rule == :free and week_under(lines[..index] + lines[index + 1..]) == week {
      _ = lines.remove(index)
    }
  }

  lines
}

// Writes the draft again in the strictest order that costs no line, and with no line for free time
// if it can. It's none if the draft is already strictest first, or if the search gives up.
fn reordered(draft: Draft) -> List<Statement>? {
  claim if result is some(lines) { lines.size <= draft.line_count() }

  if draft.lines.map(line => line.rule.rank()).is_sorted() { return none }

  without_free = first_order_that_fits(draft.layers, draft.line_count())
  if without_free is not none or draft.lines.all(line => line.rule != :free) { return without_free }

  draft.free_layers
    .filter_map(
      free_layer => first_order_that_fits(copy draft.layers + [free_layer], draft.line_count())
    )
    .min_by(lines => effort_to_read(lines))
}

// A sign is easier to read if its stricter rules are higher, and then if it has less to read.
data Effort { ranks_from_top: List<Rank>, line_count: Int, letter_count: Int }

Effort is Ordered

fn effort_to_read(lines: [Statement]) -> Effort {
  var ranks = lines.map(line => line.rule.rank())
  ranks.dedup()
  letter_count = lines.sum(line => wording.statement_text(line).size)
  Effort { ranks_from_top: ranks, line_count: lines.size, letter_count }
}

// Goes through the layers' orders, from strictest first on, and returns the first that fits in
// `max_lines`. It's none if no order fits, or if the search gives up.
fn first_order_that_fits(layers: [Layer], max_lines: Int) -> List<Statement>? {
  claim if result is some(lines) { lines.size <= max_lines }

  // The search skips orders by `fewest_lines`, which is only an estimate on a ragged grid. The
  // first order must never be skipped, so it's tried here.
  strictest_first = layers.sorted_by(layer => layer.rule.rank())
  var lines = List<Statement>(), above = SlotSet()
  for layer in strictest_first {
    lines.append(statements_of(layer, above))
    above = above.union(layer.needed)
  }

  if lines.size <= max_lines { return lines }

  var search = OrderSearch {}
  search.stack_below(SlotSet(), all_waiting(strictest_first), max_lines)
}

type OrderSearch {
  placings: Int = 0,
  // For the time that's stated above, a number of lines that the other layers didn't fit in.
  too_few: Map<SlotSet, Int> = Map(),
}

fn OrderSearch.stack_below(
  edit self,
  above: SlotSet,
  waiting: [Waiting],
  max_lines: Int,
) -> List<Statement>? {
  claim if result is some(lines) { lines.size <= max_lines }

  if waiting.sum(next => next.fewest_lines) > max_lines { return none }
  if waiting.is_empty() { return List<Statement>() }
  if @too_few.get(above) is some(tried) and max_lines <= tried { return none }

  for index, next in waiting {
    if @placings == max_placings { return none }
    @placings += 1

    lines = statements_of(next.layer, above)
    others = waiting[..index] + waiting[index + 1..]
    rest = @stack_below(above.union(next.layer.needed), others, max_lines - lines.size)
    if rest is some(below) { return lines + below }

    // This layer gains nothing by going lower, so putting another above it can't help.
    if lines.size <= next.fewest_lines { break }
  }

  @too_few[above] = max_lines
  none
}

// Swaps each misplaced rule with the one above it. Neither gives way to the other, so every line
// still means what it did, provided that each rule's lines are together.
fn lift_misplaced(take lines: List<Statement>, week: Week) -> List<Statement> {
  claim has_no_misplaced_rule(result, week)
  claim result.size == (old lines).size

  while first_misplaced(lines, week) is some(at) {
    (upper, lower) = (lines[at - 1].rule, lines[at].rule)
    first = lines.find_where(line => line.rule == upper) else panic("it has a line")
    last = lines.find_last_where(line => line.rule == lower) else panic("it has a line")
    lines[first..last + 1].sort_by(line => line.rule.rank())
  }

  lines
}

fn first_misplaced(lines: [Statement], week: Week) -> Size? {
  for at in 1..lines.size {
    if is_misplaced(lines, lines[at].rule, lines[at - 1].rule, week) { return at }
  }

  none
}

// A rule may come straight after a milder one only if one of its lines gives way to that rule.
fn is_misplaced(lines: [Statement], rule: Rule, after: Rule, week: Week) -> Bool {
  claim result == not may_follow(lines, rule, after, week)

  rule.rank() < after.rank()
    and not lines.any(line => line.rule == rule and gives_way(line, after, week))
}

fn gives_way(line: Statement, to: Rule, week: Week) -> Bool {
  claim result == makes_exception(line, to, week)

  line.has_exceptions and line.period.slots().any(slot => week.rules[slot] == to)
}
