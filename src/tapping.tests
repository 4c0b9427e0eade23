// An officer presses y at her own speed, which may be too fast to read the tip.
import system { FakeDisk }
import ./app { App }
import ./reading
import ./samples { saturday_mended, tuesday_sign }
import ./screens { row, sign_on }
import ./window { Window, escape, right }

with Fs, Disk, FileInfo, FileControl = FakeDisk.new()

const reading_time = 2s

fn says_to_wait(screen: Str) -> Bool { screen.lines()[23].contains("wait a second") }

test "a double tap takes one tip, and the next is taken once she has read it" {
  var window = Window.on_sign(tuesday_sign)
  window.press_after(reading_time, "y")
  window.press_after(100ms, "y")
  expect sign_on(window.screen) == saturday_mended and says_to_wait(window.screen)
  expect row(window.screen, "Tip")
    == "Tip: TUE, 8AM-9AM → FREE PARKING saves 1 line. y approve v view"

  window.press_after(reading_time, right)
  window.press_after(100ms, "y")
  expect sign_on(window.screen) == "2 HR PAID PARKING: MON-SAT, 9AM-8PM\n"

  window.press_after(reading_time, "u")
  expect sign_on(window.screen) == saturday_mended
  window.press_after(300ms, "y")
  expect sign_on(window.screen) == saturday_mended
}

test "holding y takes one tip, and so does a double tap after v" {
  var window = Window.on_sign(tuesday_sign)
  window.press_after(reading_time, "y")
  window.press_after(700ms, "y")
  for _ in 0..90 { window.press_after(33ms, "y") }
  expect sign_on(window.screen) == saturday_mended

  window.press_after(100ms, "u")
  expect sign_on(window.screen) == tuesday_sign

  for (delay, key) in [(100ms, "v"), (300ms, "y"), (100ms, "y")] { window.press_after(delay, key) }
  expect sign_on(window.screen) == saturday_mended
}

// These are multiples of 10 ms, so no key comes in the 2 ms that the program adds to its second.
table Pause   | length: Duration {
  a_tap       | 130ms
  a_beat      | 610ms
  nearly_read | 990ms
  barely_read | 1010ms
}

// Each is what she types, with a tap's pause between the keys.
table Action   | keys: List<Text> {
  take_tip     | ["y"]
  capital      | ["Y"]
  move         | [right]
  select       | [" "]
  limit        | ["t"]
  paint        | ["n"]
  paint_same   | ["t", "t", "t", "t", "p"]
  paint_undo   | ["r", "u"]
  undo         | ["u"]
  save         | ["s"]
  escape       | [escape]
  view         | ["v"]
  view_close   | ["v", escape]
  view_approve | ["v", "y"]
  ask          | ["q"]
  ask_stay     | ["q", escape]
  narrow       | [resize]
  narrow_widen | [resize, resize]
}

// It stands for making the window too narrow for the tip, or wide again.
const resize = ""

// What she knows from the screen and her watch. `unbroken` is how long the tip row has been up
// with this grid, and with no y.
type Reader { window: Window, unbroken: Duration = 0s, is_narrow: Bool = false }

// Nothing is saved yet, so q asks.
fn Reader.new(sign: Str) -> Reader {
  var window = Window.on_sign("PERMIT ONLY: MON, 9AM-9:30AM\n")
  window.state.document.app = App(reading.read_sign(sign))
  window.press_after(0s, "")
  Reader { window }
}

fn Reader.press(edit self, pause: Duration, key: Str) {
  (screen, week) = (copy @window.screen, @window.grid())
  has_row = screen.contains("Tip:") and not @window.is_asking() and not @is_narrow
  @unbroken += pause
  @window.press_after(pause, key)
  if key == resize {
    @is_narrow = not @is_narrow
    @window.resize((if @is_narrow { 30 } else { 100 }, 24))
  }

  has_changed = @window.grid() != week
  is_y = key is "y" | "Y"
  if is_y and screen.contains("Arriving") {
    is_offered = has_row and not screen.contains(" more saves")
    expect has_changed == (is_offered and @unbroken > 1s)
    if has_row {
      expect says_to_wait(@window.screen) == (is_offered and not has_changed)
      expect @window.screen.contains("Press v") == not is_offered
    } else {
      expect @window.screen == screen
    }
  }

  if is_y or has_changed or not has_row { @unbroken = 0s }
}

fn play(sign: Str, turns: [(Pause, Action)]) {
  var reader = Reader(sign)
  for (pause, action) in turns {
    for index, key in action.keys {
      if reader.window.has_quit() { return }
      reader.press(if index == 0 { pause.length } else { Pause.a_tap.length }, key)
    }
  }
}

test "y takes a tip just if its row has been up for a second, with that grid and no other y" (
  turns: List<(Pause, Action)>,
) {
  set_time_limit(120s)
  play(tuesday_sign, turns.first_items(6).flat_map(turn => [turn, (turn.0, Action.take_tip)]))
}

test "each key either starts the second again or leaves it running" {
  (before, after) = each((Pause.a_beat, Pause.a_beat), (:barely_read, :nearly_read))
  play(tuesday_sign, [(before, each(Action.all)), (after, :take_tip), (:barely_read, :take_tip)])
}

test "a change of the grid starts the second again, even if the tip stays the same" {
  var reader = Reader("NO PARKING: MON, 9:30AM-5PM\nPERMIT ONLY: SUN, 9AM-9:30AM")
  tip = row(reader.window.screen, "Tip")
  reader.press(reading_time, "n")
  expect row(reader.window.screen, "Tip") == tip
  reader.press(300ms, "y")
}

test "a tip that has more changes says to press v, however early the y" {
  sign = "PERMIT ONLY: MON-THU, 9AM-6PM\nPERMIT ONLY: FRI-SUN, 9:30AM-6PM"
  play(sign, [(each(Pause.all), :take_tip)])

  var window = Window.on_sign(sign)
  window.press_after(0s, "y")
  expect window.screen.contains("Press v")
}
