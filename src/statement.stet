// One line of a sign, as data.
import ./slot_set { SlotSet }
import ./week { Day, Rule, Slot, Week, days_per_week, slots_per_day, slots_per_week, wrap_slot }

pub type TimeOfDay = Int where 0 <= it < slots_per_day  // in half hours
pub type Length = Int where 1 <= it < slots_per_week    // The whole week is `all_times`.

// Whether each day is included, from Monday on.
pub type Days = [Bool; days_per_week]

pub const every_day: Days = [true; days_per_week]
pub const no_days: Days = [false; days_per_week]

pub fn days_where(is_included: fn(Day) -> Bool) -> Days {
  var days = no_days
  for day in 0..days_per_week { days[day] = is_included(day) }
  days
}

pub fn only(day: Day) -> Days { days_where(other => other == day) }

pub fn day_count(days: Days) -> Size { days.count(is_included => is_included) }

// The same hours on each of some days. They belong to the day that they start on, and may run into
// the next. A period of more than 24 hours, such as a weekend, starts on just one day.
pub data Period { days: Days, start: TimeOfDay, length: Length }
  where day_count(days) == 1 or (day_count(days) > 1 and length <= slots_per_day)

pub const all_times = Period { days: every_day, start: 0, length: slots_per_day }

// What a period means: it holds each half hour that comes within `length` of a day's start time.
pub spec fn Period.holds(self, slot: Int) -> Bool {
  any day in 0..7 { @days[day] and is_within(slot, day * 48 + @start, @length) }
}

pub spec fn is_within(slot: Int, first: Int, length: Int) -> Bool {
  first <= slot < first + length or first <= slot + 336 < first + length
}

// One unbroken stretch of the week.
pub fn stretch(first: Slot, length: Length) -> Period {
  claim every slot in 0..336 { result.holds(slot) == is_within(slot, first, length) }

  Period { days: only(first / slots_per_day), start: first % slots_per_day, length }
}

// Like a Period's fields, but `start` may be on a later day than the one that it counts from. A
// stretch of whole days becomes a range of days, which is easier to read.
pub fn period_of(from_days: Days, start: Size, length: Length) -> Period {
  is_whole_days = start % slots_per_day == 0 and length % slots_per_day == 0
  repeats = if is_whole_days { length / slots_per_day } else { 1 }

  var days = no_days
  for day, is_included in from_days {
    if not is_included { continue }
    for repeat in 0..repeats {
      days[(day + start / slots_per_day + repeat) % days_per_week] = true
    }
  }

  Period { days, start: start % slots_per_day, length: length / repeats }
}

pub fn Period.slots(self) -> List<Slot> {
  claim every slot in 0..336 { result.has(slot) == @holds(slot) }

  var slots = List<Slot>()
  for day, is_included in @days {
    if not is_included { continue }
    for offset in 0..@length {
      invariant every slot in 0..336 {
        slots.has(slot) == (@holds_before(day, slot) or is_within(slot, day * 48 + @start, offset))
      }

      slots.push(wrap_slot(day * slots_per_day + @start + offset))
    }
  }

  slots
}

spec fn Period.holds_before(self, end: Int, slot: Int) -> Bool {
  any day in 0..7 {
    day < end and @days[day] and is_within(slot, day * 48 + @start, @length)
  }
}

// With `has_exceptions`, the lines above this one win wherever they overlap it.
pub data Statement { rule: Rule, period: Period, has_exceptions: Bool = false }

// The grid that these lines describe, where a higher one wins.
pub fn week_under(lines: [Statement]) -> Week {
  var painted = Week {}
  for line in reverse lines {
    SlotSet.of_period(line.period).each(slot => painted.rules[slot] = line.rule)
  }

  painted
}
