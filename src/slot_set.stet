// A set of the week's half hours, with a word of bits for each day. The search for a short sign
// makes a great many of these, so they're plain values that need no allocation.
import ./statement { Period }
import ./week { Rule, Slot, Week, days_per_week, slots_per_day, slots_per_week }

pub type SlotSet { days: [u64; days_per_week] = [0; days_per_week] }

pub fn SlotSet.new() -> SlotSet { SlotSet {} }

pub fn SlotSet.of_rule(week: Week, rule: Rule) -> SlotSet {
  var set = SlotSet {}
  for slot, posted in week.rules {
    if posted == rule { set.add(slot) }
  }

  set
}

pub fn SlotSet.of_period(period: Period) -> SlotSet {
  var set = SlotSet {}
  for first_day, is_included in period.days {
    if not is_included { continue }

    var day = first_day, start: Int = period.start, left: Int = period.length
    while left > 0 {
      count = min(left, slots_per_day - start)
      set.days[day] |= ((u64(1) << count) - 1) << start
      (day, start, left) = ((day + 1) % days_per_week, 0, left - count)
    }
  }

  set
}

pub fn SlotSet.add(edit self, slot: Slot) {
  @days[slot / slots_per_day] |= u64(1) << (slot % slots_per_day)
}

pub fn SlotSet.has(self, slot: Slot) -> Bool {
  ((@days[slot / slots_per_day] >> (slot % slots_per_day)) & 1) == 1
}

pub fn SlotSet.count(self) -> Int { @days.sum(bits => bits.count_ones()) }

pub fn SlotSet.is_empty(self) -> Bool { @days.all(bits => bits == 0) }

pub fn SlotSet.union(self, other: SlotSet) -> SlotSet { @combine(other, (a, b) => a | b) }

pub fn SlotSet.intersection(self, other: SlotSet) -> SlotSet { @combine(other, (a, b) => a & b) }

pub fn SlotSet.without(self, other: SlotSet) -> SlotSet { @combine(other, (a, b) => a & ~b) }

fn SlotSet.combine(self, other: SlotSet, operation: fn(u64, u64) -> u64) -> SlotSet {
  var set = SlotSet {}
  for day in 0..days_per_week { set.days[day] = operation(@days[day], other.days[day]) }
  set
}

pub fn SlotSet.each(self, visit: fn(Slot)) {
  for day, bits in @days {
    var left = bits
    while left != 0 {
      visit(day * slots_per_day + left.trailing_zeros())
      left &= left - 1
    }
  }
}

// Returns how many slots in a row are in the set, starting from each slot. They run on through the
// end of the week, and a full set gives a whole week.
pub fn SlotSet.run_lengths(self) -> [Int; slots_per_week] {
  var lengths = [0; slots_per_week], length = 0

  // A run that reaches the end of the week goes on through the one that begins it.
  while length < slots_per_week and @has(length) { length += 1 }

  for slot in reverse 0..slots_per_week {
    length = if @has(slot) { min(length + 1, slots_per_week) } else { 0 }
    lengths[slot] = length
  }

  lengths
}

// Returns the set's unbroken stretches, in order. A full set has none, since none begins anywhere.
pub fn SlotSet.stretches(self) -> List<Period> {
  var found = List<Period>()
  for slot, length in @run_lengths() {
    if length > 0 and not @has(week.wrap_slot(slot - 1)) {
      found.push(statement.stretch(slot, length))
    }
  }

  found
}
