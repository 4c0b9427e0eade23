// Chooses a sign's statements. Each rule's lines form a layer, which may run underneath the layers
// above it, so their order decides how many lines it takes.
import ./cover { cover }
import ./order
import ./slot_set { SlotSet }
import ./statement { Period, Statement, all_times }
import ./week { Rule, Week, all_rules }
import ./wording

// How many lengths of free gap are tried as exceptions, from the shortest up.
const gap_lengths_tried = 2

// How many times the search for a stricter order places a layer, before it gives up.
const max_placings = 200

// `needed` is the time that the layer has to state, and `own` is all the time that has its rule.
data Layer { rule: Rule, needed: SlotSet, own: SlotSet }

// A sign in few lines, which aren't yet in order.
pub type Draft {
  pub readonly week: Week,
  layers: List<Layer>,
  // The choices of free time to state, of which a sign has at most one.
  free_layers: List<Layer>,
  lines: List<Statement>,
}

pub fn Draft.new(week: Week) -> Draft {
  claim result.week == week

  var layers = List<Layer>()
  for rule in all_rules {
    own = SlotSet.of_rule(week, rule)
    if rule != :free and not own.is_empty() { layers.push(Layer { rule, needed: own, own }) }
  }

  // Free time usually goes unsaid, but a line for it can save several others.
  var best = short_stack(layers)
  free = SlotSet.of_rule(week, :free)
  free_layers = free_time_to_state(free).map(needed => Layer { rule: :free, needed, own: free })
  for free_layer in free_layers {
    if best.size == layers.size { break }  // Each layer takes a line, so it can't be beaten.

    lines = short_stack(copy layers + [free_layer])
    if lines.size < best.size { best = lines }
  }

  Draft { week, layers, free_layers, lines: best }
}

pub fn Draft.line_count(self) -> Size { @lines.size }

// Returns the sign with its stricter rules as high as they can go without costing a line.
pub fn Draft.in_order(self) -> List<Statement> {
  claim result.size <= @line_count()
  claim order.has_no_misplaced_rule(result, @week)

  lines = without_idle_free_lines(@stricter_stack() else copy @lines, @week)

  // Lifting moves nothing unless the grid was too ragged for the search.
  order.lift_misplaced(lines, @week)
}

// A free layer has every gap of some lengths, but only those that a line runs over need stating.
fn without_idle_free_lines(take lines: List<Statement>, week: Week) -> List<Statement> {
  claim result.size <= (old lines).size

  for index in reverse 0..lines.size {
    if lines[index].rule == :free and week_under(lines[..index] + lines[index + 1..]) == week {
      _ = lines.remove(index)
    }
  }

  lines
}

// The grid that these lines describe, where a higher one wins.
pub fn week_under(lines: [Statement]) -> Week {
  var painted = Week {}
  for line in reverse lines {
    SlotSet.of_period(line.period).each(slot => painted.rules[slot] = line.rule)
  }

  painted
}

// It's none if the draft is already strictest first, or if the search gives up.
fn Draft.stricter_stack(self) -> List<Statement>? {
  claim if result is some(lines) { lines.size <= @line_count() }

  if @lines.map(line => line.rule.rank()).is_sorted() { return none }

  without_free = strictest_stack(@layers, @line_count())
  if without_free is not none or @lines.all(line => line.rule != :free) { return without_free }

  @free_layers
    .filter_map(free_layer => strictest_stack(copy @layers + [free_layer], @line_count()))
    .min_by(lines => effort(lines))
}

// A sign is easier to read if its stricter rules are higher, and then if it has less to read.
fn effort(lines: [Statement]) -> (List<(Int, Int, Bool)>, Int, Int) {
  var ranks = lines.map(line => line.rule.rank())
  ranks.dedup()
  (ranks, lines.size, lines.sum(line => wording.statement_text(line).size))
}

// The choices are the shortest gaps, which may be holes in a block, and all of the free time, which
// lets another rule have "ALL OTHER TIMES".
fn free_time_to_state(free: SlotSet) -> List<SlotSet> {
  var choices = List<SlotSet>(), gaps = SlotSet()
  stretches = free.stretches().sorted_by(gap => gap.length)
  for same_length in stretches.chunks_by(gap => gap.length).list().first_items(gap_lengths_tried) {
    for gap in same_length { gaps = gaps.union(SlotSet.of_period(gap)) }
    choices.push(gaps)
  }

  if gaps != free { choices.push(free) }
  choices
}

// A layer that has no place yet, and how many lines it would take at the very bottom.
data Waiting { layer: Layer, fewest_lines: Size }

fn all_waiting(layers: [Layer]) -> List<Waiting> {
  var stated = SlotSet()
  for layer in layers { stated = stated.union(layer.needed) }

  layers.map(layer => Waiting {
    layer,
    fewest_lines: cover(layer.needed, stated.union(layer.own)).size,
  })
}

// Builds the sign from the top. The next layer is the one that would gain least by going lower.
fn short_stack(layers: [Layer]) -> List<Statement> {
  var waiting = all_waiting(layers), lines = List<Statement>(), above = SlotSet()
  while not waiting.is_empty() {
    (index, periods) = next_layer(waiting, above)
    layer = waiting.remove(index).layer
    for period in periods { lines.push(statement_for(layer, period, above)) }
    above = above.union(layer.needed)
  }

  lines
}

// Returns its position and its periods. A tie goes to the earlier layer.
fn next_layer(waiting: [Waiting], above: SlotSet) -> (Size, List<Period>) {
  var options = List<(Int, Size, List<Period>)>()
  for index, next in waiting {
    periods = cover(next.layer.needed, above.union(next.layer.own))
    extra_lines = periods.size - next.fewest_lines
    if extra_lines <= 0 { return (index, periods) }
    options.push((extra_lines, index, periods))
  }

  (_, index, periods) = options.min_by(option => option.0) else panic("a layer is waiting")
  (index, periods)
}

// Goes through the layers' orders, from strictest first on, and returns the first that fits in
// `max_lines`. It's none if no order fits, or if the search gives up.
fn strictest_stack(layers: [Layer], max_lines: Int) -> List<Statement>? {
  claim if result is some(lines) { lines.size <= max_lines }

  // The search skips orders by `fewest_lines`, which is only an estimate on a ragged grid. The
  // first order must never be skipped, so it's tried here.
  strictest_first = layers.sorted_by(layer => layer.rule.rank())
  var lines = List<Statement>(), above = SlotSet()
  for layer in strictest_first {
    lines.append(statements_of(layer, above))
    above = above.union(layer.needed)
  }

  if lines.size <= max_lines { return lines }

  var search = OrderSearch {}
  search.stack_below(SlotSet(), all_waiting(strictest_first), max_lines)
}

type OrderSearch {
  placings: Int = 0,
  // For the time that's stated above, a number of lines that the other layers didn't fit in.
  too_few: Map<SlotSet, Int> = Map(),
}

fn OrderSearch.stack_below(
  edit self,
  above: SlotSet,
  waiting: [Waiting],
  max_lines: Int,
) -> List<Statement>? {
  claim if result is some(lines) { lines.size <= max_lines }

  if waiting.sum(next => next.fewest_lines) > max_lines { return none }
  if waiting.is_empty() { return List<Statement>() }
  if @too_few.get(above) is some(tried) and max_lines <= tried { return none }

  for index, next in waiting {
    if @placings == max_placings { return none }
    @placings += 1

    lines = statements_of(next.layer, above)
    others = waiting[..index] + waiting[index + 1..]
    rest = @stack_below(above.union(next.layer.needed), others, max_lines - lines.size)
    if rest is some(below) { return lines + below }

    // This layer gains nothing by going lower, so putting another above it can't help.
    if lines.size <= next.fewest_lines { break }
  }

  @too_few[above] = max_lines
  none
}

fn statements_of(layer: Layer, above: SlotSet) -> List<Statement> {
  cover(layer.needed, above.union(layer.own)).map(period => statement_for(layer, period, above))
}

fn statement_for(layer: Layer, period: Period, above: SlotSet) -> Statement {
  has_exceptions = not SlotSet.of_period(period).without(layer.own).is_empty()
  is_all_that_is_left = above.union(layer.own) == SlotSet.of_period(all_times)
  Statement {
    rule: layer.rule,
    period: if has_exceptions and is_all_that_is_left { all_times } else { period },
    has_exceptions,
  }
}
