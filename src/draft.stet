// The search for few lines. It doesn't try every order of the layers, and a harder search isn't
// wanted, since it would push NO PARKING down more signs.
import ./cover { cover }
import ./layers { Layer, Waiting, all_waiting, statement_for }
import ./slot_set { SlotSet }
import ./statement { Period, Statement }
import ./week { Week, all_rules }

// How many lengths of free gap are tried as exceptions, from the shortest up.
const gap_lengths_tried = 2

// A sign in few lines, which aren't yet in order.
pub type Draft {
  pub readonly week: Week,
  pub readonly layers: List<Layer>,
  // The choices of free time to state, of which a sign has at most one.
  pub readonly free_layers: List<Layer>,
  pub readonly lines: List<Statement>,
}

pub fn Draft.new(week: Week) -> Draft {
  claim result.week == week

  var layers = List<Layer>()
  for rule in all_rules {
    own = SlotSet.of_rule(week, rule)
    if rule != :free and not own.is_empty() { layers.push(Layer { rule, needed: own, own }) }
  }

  // Free time usually goes unsaid, but a line for it can save several others.
  var best = short_stack(layers)
  free = SlotSet.of_rule(week, :free)
  free_layers = free_time_to_state(free).map(needed => Layer { rule: :free, needed, own: free })
  for free_layer in free_layers {
    if best.size == layers.size { break }  // Each layer takes a line, so it can't be beaten.

    lines = short_stack(copy layers + [free_layer])
    if lines.size < best.size { best = lines }
  }

  Draft { week, layers, free_layers, lines: best }
}

pub fn Draft.line_count(self) -> Size { @lines.size }

// The choices are the shortest gaps, which may be holes in a block, and all of the free time, which
// lets another rule have "ALL OTHER TIMES".
fn free_time_to_state(free: SlotSet) -> List<SlotSet> {
  var choices = List<SlotSet>(), gaps = SlotSet()
  stretches = free.stretches().sorted_by(gap => gap.length)
  for same_length in stretches.chunks_by(gap => gap.length).list().first_items(gap_lengths_tried) {
    for gap in same_length { gaps = gaps.union(SlotSet.of_period(gap)) }
    choices.push(gaps)
  }

  if gaps != free { choices.push(free) }
  choices
}

// Builds the sign from the top. The next layer is the one that would gain least by going lower.
fn short_stack(layers: [Layer]) -> List<Statement> {
  var waiting = all_waiting(layers), lines = List<Statement>(), above = SlotSet()
  while not waiting.is_empty() {
    (index, periods) = next_layer(waiting, above)
    layer = waiting.remove(index).layer
    for period in periods { lines.push(statement_for(layer, period, above)) }
    above = above.union(layer.needed)
  }

  lines
}

// Returns its position and its periods. A tie goes to the earlier layer.
fn next_layer(waiting: [Waiting], above: SlotSet) -> (Size, List<Period>) {
  var options = List<(Int, Size, List<Period>)>()
  for index, next in waiting {
    periods = cover(next.layer.needed, above.union(next.layer.own))
    extra_lines = periods.size - next.fewest_lines
    if extra_lines <= 0 { return (index, periods) }
    options.push((extra_lines, index, periods))
  }

  (_, index, periods) = options.min_by(option => option.0) else panic("a layer is waiting")
  (index, periods)
}
