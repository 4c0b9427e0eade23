// The cursor, which is a minute of the week, and the block that it has selected.
import ./statement { Period, all_times, no_days, stretch }
import ./week {
  Minute, Slot, day_of, days_per_week, minutes_per_day, minutes_per_slot, minutes_per_week,
  slots_per_day, slots_per_week, wrap_slot,
}

pub type Move = minutes(Step) | half_hours(Step) | days(Step) | start_of_day | end_of_day
pub type Step = Int where it == -1 or it == 1

// How far the cursor has gone down and across since the block was begun. They're counted apart, so
// going across past midnight selects a night, and going down then repeats it on other days.
data Extent { days: Int = 0, slots: Int = 0 }

pub type Cursor { pub readonly minute: Minute, extent: Extent? = none }

pub fn Cursor.new(minute: Minute) -> Cursor { Cursor { minute } }

pub fn Cursor.slot(self) -> Slot { @minute / minutes_per_slot }

pub fn Cursor.is_selecting(self) -> Bool { @extent is not none }

pub fn Cursor.begin_block(edit self) { @extent = Extent {} }

pub fn Cursor.drop_block(edit self) { @extent = none }

pub fn Cursor.move(edit self, move: Move) {
  midnight = day_of(@slot()) * minutes_per_day
  match move {
    :minutes(step) => @go(0, @minute + step)
    :half_hours(step) => @go(0, (@slot() + step) * minutes_per_slot)
    :days(step) => @go(step, @minute)
    :start_of_day => @go(0, midnight)
    :end_of_day => @go(0, midnight + minutes_per_day - minutes_per_slot)
  }
}

// Goes across to `minute`, which may be outside the week, and then down by `days`. It stays where
// it is if the block would grow to more than a week.
fn Cursor.go(edit self, days: Int, minute: Int) {
  if @extent is some(extent) {
    slots = extent.slots + minute.floor_div(minutes_per_slot) - @slot()
    grown = Extent { days: extent.days + days, slots }
    if grown.days.abs() >= days_per_week or grown.slots.abs() >= slots_per_week { return }
    @extent = grown
  }

  @minute = (minute + days * minutes_per_day).floor_mod(minutes_per_week)
}

// The block, or else the half hour that the cursor is in.
pub fn Cursor.selection(self) -> Period {
  extent = @extent else Extent {}
  first = wrap_slot(@slot() - max(extent.days, 0) * slots_per_day - max(extent.slots, 0))
  (more_days, length) = (extent.days.abs(), extent.slots.abs() + 1)

  // Each day's part reaches the next, so together they're one stretch.
  if length >= slots_per_day {
    total = more_days * slots_per_day + length
    if total >= slots_per_week { return all_times }

    whole = stretch(first, total)
    return statement.period_of(whole.days, whole.start, whole.length)
  }

  var days = no_days
  for offset in 0..=more_days { days[(day_of(first) + offset) % days_per_week] = true }
  Period { days, start: first % slots_per_day, length }
}
