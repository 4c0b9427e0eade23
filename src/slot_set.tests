import ./samples { hours, mon, sun, week_of }
import ./statement { all_times, stretch }

fn set_of(slots: [Slot]) -> SlotSet {
  var set = SlotSet()
  for slot in slots { set.add(slot) }
  set
}

fn SlotSet.list(self) -> List<Slot> {
  var slots = List<Slot>()
  @each(slot => slots.push(slot))
  slots
}

test "it agrees with an ordinary set" (a: List<Slot>, b: List<Slot>) {
  (left, right) = (Set.of(a), Set.of(b))
  expect set_of(a).union(set_of(b)).list() == left.union(right).keys().sorted()
  expect set_of(a).intersection(set_of(b)).list() == left.intersection(right).keys().sorted()
  expect set_of(a).without(set_of(b)).list() == left.difference(right).keys().sorted()
  expect set_of(a).count() == left.size and set_of(a).is_empty() == a.is_empty()
}

test "a period has the same slots as a set and as a list" (period: Period) {
  expect SlotSet.of_period(period) == set_of(period.slots())
}

test "a stretch runs on through the end of the week" {
  painted = week_of([hours(:permit, sun, sun, 22, 30), hours(:permit, mon, mon, 9, 10)])
  expect SlotSet.of_rule(painted, :permit).stretches() == [stretch(18, 2), stretch(332, 16)]
}

test "a full set has a week of room everywhere, and no stretch that begins" {
  full = SlotSet.of_period(all_times)
  expect full.run_lengths().all(length => length == 336) and full.stretches().is_empty()
}

test "a run lasts until the next slot that's missing" (missing: List<Slot>) {
  set = SlotSet.of_period(all_times).without(set_of(missing))
  for slot, length in set.run_lengths() {
    expect length == (missing.map(gap => (gap - slot).floor_mod(336)).min() else 336)
  }
}
