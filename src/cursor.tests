import ./samples { fri, mon, sat, sun }
import ./wording { period_text }

// Begins a block at this hour, and moves so many half hours across and days down.
fn block(day: Int, hour: Int, across: Int, down: Int) -> Text {
  var cursor = Cursor((day * 24 + hour) * 60)
  cursor.begin_block()
  for _ in 0..across.abs() { cursor.move(:half_hours(across.sign())) }
  for _ in 0..down.abs() { cursor.move(:days(down.sign())) }
  period_text(cursor.selection())
}

fn minute_after(start: Minute, move: Move) -> Minute {
  var cursor = Cursor(start)
  cursor.move(move)
  cursor.minute
}

test "the cursor goes round the week" {
  expect minute_after(0, :minutes(-1)) == 10_079 and minute_after(10_079, :minutes(1)) == 0
  expect minute_after(0, :half_hours(-1)) == 10_050 and minute_after(7, :half_hours(1)) == 30
  expect minute_after(7, :days(-1)) == 6 * 1440 + 7
  expect minute_after(2000, :start_of_day) == 1440 and minute_after(2000, :end_of_day) == 2850
}

test "a block can be drawn from any corner" {
  expect block(mon, 9, 0, 0) == "MON, 9AM-9:30AM"
  expect block(mon, 9, 17, 4) == "MON-FRI, 9AM-6PM"
  expect block(fri, 17, -16, -4) == "MON-FRI, 9AM-5:30PM"
}

test "a block can cross midnight and the end of the week" {
  expect block(sun, 22, 15, 4) == "SUN-THU, 10PM-6AM NEXT DAY"
  expect block(fri, 18, 119, 0) == "FRI 6PM TO MON 6AM"
  expect block(sat, 0, 47, 1) == "SAT & SUN, ALL DAY"
}

test "a block stops growing at a week" {
  expect block(mon, 9, 1, 20) == "DAILY, 9AM-10AM"
  expect block(mon, 9, each(400, -400), 0) == "AT ALL TIMES"
}

test "a block holds where it began and where the cursor is" (start: Minute, moves: List<Move>) {
  var cursor = Cursor(start)
  cursor.begin_block()
  for move in moves {
    cursor.move(move)
    slots = cursor.selection().slots()
    expect slots.has(start / 30) and slots.has(cursor.slot())
  }
}

type Across = Int where -335 <= it <= 335
type Down = Int where -6 <= it <= 6

test "a block holds just the half hours between its corners" (
  start: Slot,
  across: Across,
  down: Down,
) {
  var cursor = Cursor(start * 30), expected = Set<Int>()
  cursor.begin_block()
  for _ in 0..across.abs() { cursor.move(:half_hours(across.sign())) }
  for _ in 0..down.abs() { cursor.move(:days(down.sign())) }

  for day in min(down, 0)..=max(down, 0) {
    for time in min(across, 0)..=max(across, 0) {
      expected.add((start + day * 48 + time).floor_mod(336))
    }
  }

  expect Set.of(cursor.selection().slots().map(slot => Int(slot))) == expected
}
