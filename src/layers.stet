// Chooses a sign's statements. Each rule's lines form a layer, which may run underneath the layers
// above it, so their order decides how many lines it takes.
import ./cover { cover }
import ./slot_set { SlotSet }
import ./statement { Period, Statement, all_times }
import ./week { Rule, Week, all_rules }
import ./wording

// How many lengths of free gap are tried as exceptions, from the shortest up.
const gap_lengths_tried = 2

// `needed` is the time that the layer has to state, and `own` is all the time that has its rule.
data Layer { rule: Rule, needed: SlotSet, own: SlotSet }

pub fn statements_for(week: Week) -> List<Statement> {
  var layers = List<Layer>()
  for rule in all_rules {
    own = SlotSet.of_rule(week, rule)
    if rule != :free and not own.is_empty() { layers.push(Layer { rule, needed: own, own }) }
  }

  // Free time usually goes unsaid, but a line for it can save several others.
  var best = stack(layers)
  free = SlotSet.of_rule(week, :free)
  for needed in free_time_to_state(free) {
    if best.size == layers.size { break }  // Each layer takes a line, so it can't be beaten.

    lines = stack(copy layers + [Layer { rule: :free, needed, own: free }])
    if effort(lines) < effort(best) { best = lines }
  }

  best
}

// Of two signs with as many lines, the one with fewer letters is easier to read.
fn effort(lines: [Statement]) -> (Int, Int) {
  (lines.size, lines.sum(line => wording.statement_text(line).size))
}

// The choices are the shortest gaps, which may be holes in a block, and all of the free time, which
// lets another rule have "ALL OTHER TIMES".
fn free_time_to_state(free: SlotSet) -> List<SlotSet> {
  var choices = List<SlotSet>(), gaps = SlotSet()
  stretches = free.stretches().sorted_by(gap => gap.length)
  for same_length in stretches.chunks_by(gap => gap.length).list().first_items(gap_lengths_tried) {
    for gap in same_length { gaps = gaps.union(SlotSet.of_period(gap)) }
    choices.push(gaps)
  }

  if gaps != free { choices.push(free) }
  choices
}

// A layer that has no place yet, and how many lines it would take at the very bottom.
data Waiting { layer: Layer, fewest_lines: Size }

// Builds the sign from the top. The next layer is the one that would gain least by going lower.
fn stack(layers: [Layer]) -> List<Statement> {
  var stated = SlotSet()
  for layer in layers { stated = stated.union(layer.needed) }

  var waiting = layers.map(layer => Waiting {
    layer,
    fewest_lines: cover(layer.needed, stated.union(layer.own)).size,
  })

  var lines = List<Statement>(), above = SlotSet()
  while not waiting.is_empty() {
    (index, periods) = next_layer(waiting, above)
    layer = waiting.remove(index).layer
    for period in periods { lines.push(statement_for(layer, period, above)) }
    above = above.union(layer.needed)
  }

  lines
}

// Returns its position and its periods. A tie goes to the earlier layer, which is the stricter.
fn next_layer(waiting: [Waiting], above: SlotSet) -> (Size, List<Period>) {
  var options = List<(Int, Size, List<Period>)>()
  for index, next in waiting {
    periods = cover(next.layer.needed, above.union(next.layer.own))
    extra_lines = periods.size - next.fewest_lines
    if extra_lines <= 0 { return (index, periods) }
    options.push((extra_lines, index, periods))
  }

  (_, index, periods) = options.min_by(option => option.0) else panic("a layer is waiting")
  (index, periods)
}

fn statement_for(layer: Layer, period: Period, above: SlotSet) -> Statement {
  has_exceptions = not SlotSet.of_period(period).without(layer.own).is_empty()
  is_all_that_is_left = above.union(layer.own) == SlotSet.of_period(all_times)
  Statement {
    rule: layer.rule,
    period: if has_exceptions and is_all_that_is_left { all_times } else { period },
    has_exceptions,
  }
}
