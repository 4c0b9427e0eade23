// Each rule's lines form a layer, which may run underneath the layers above it, so their order
// decides how many lines a sign takes. draft.stet and order.stet both search through those orders.
import ./cover { cover }
import ./slot_set { SlotSet }
import ./statement { Period, Statement, all_times }
import ./week { Rule }

// `needed` is the time that the layer has to state, and `own` is all the time that has its rule.
pub data Layer { rule: Rule, needed: SlotSet, own: SlotSet }

// A layer that has no place yet, and how many lines it would take at the very bottom.
pub data Waiting { layer: Layer, fewest_lines: Size }

pub fn all_waiting(layers: [Layer]) -> List<Waiting> {
  var stated = SlotSet()
  for layer in layers { stated = stated.union(layer.needed) }

  layers.map(layer => Waiting {
    layer,
    fewest_lines: cover(layer.needed, stated.union(layer.own)).size,
  })
}

pub fn statements_of(layer: Layer, above: SlotSet) -> List<Statement> {
  cover(layer.needed, above.union(layer.own)).map(period => statement_for(layer, period, above))
}

pub fn statement_for(layer: Layer, period: Period, above: SlotSet) -> Statement {
  has_exceptions = not SlotSet.of_period(period).without(layer.own).is_empty()
  is_all_that_is_left = above.union(layer.own) == SlotSet.of_period(all_times)
  Statement {
    rule: layer.rule,
    period: if has_exceptions and is_all_that_is_left { all_times } else { period },
    has_exceptions,
  }
}
