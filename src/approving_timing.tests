// When `y` counts, for a tip or a suggestion. approving.tests has what it then changes.
//
// There are two models. Reader types at drawn speeds while the program is idle, which tries the
// length of the second and what starts it again. Typist types ahead of a busy program, where a key
// mustn't count however late the program comes to it.
import system { FakeDisk }
import ./app { App }
import ./reading
import ./samples { four_lines, saturday_mended, three_late_days, tuesday_sign }
import ./screens { row, sign_on }
import ./window { Window, early_wednesday, escape, page_down, right }

with Fs, Disk, FileInfo, FileControl = FakeDisk.new()

const reading_time = 2s

// Its file holds another sign, so q asks.
fn unsaved_window(sign: Str) -> Window {
  var document = Window.on_sign("PERMIT ONLY: MON, 9AM-9:30AM").state.document
  document.app = App(reading.read_sign(sign))
  Window(document)
}

fn says_to_wait(window: Window) -> Bool { window.bottom_row().contains("wait a second") }

test "a double tap takes one tip, and the next is taken once she has read it" {
  var window = Window.on_sign(tuesday_sign)
  window.press_after(reading_time, "y")
  window.press_after(100ms, "y")
  expect sign_on(window.screen) == saturday_mended and says_to_wait(window)
  expect row(window.screen, "Tip")
    == "Tip: TUE, 8AM-9AM → FREE PARKING saves 1 line. y approve v view"

  window.press_after(reading_time, right)
  window.press_after(100ms, "y")
  expect sign_on(window.screen) == "2 HR PAID PARKING: MON-SAT, 9AM-8PM\n"

  window.press_after(reading_time, "u")
  expect sign_on(window.screen) == saturday_mended
  window.press_after(300ms, "y")
  expect sign_on(window.screen) == saturday_mended
}

test "holding y takes one tip, and so does a double tap after v" {
  var window = Window.on_sign(tuesday_sign)
  window.press_after(reading_time, "y")
  window.press_after(700ms, "y")
  for _ in 0..90 { window.press_after(33ms, "y") }
  expect sign_on(window.screen) == saturday_mended

  window.press_after(100ms, "u")
  expect sign_on(window.screen) == tuesday_sign

  for (delay, key) in [(100ms, "v"), (300ms, "y"), (100ms, "y")] { window.press_after(delay, key) }
  expect sign_on(window.screen) == saturday_mended
}

// These are multiples of 10 ms, so no key comes in the 2 ms that the program adds to its second.
table Pause   | length: Duration {
  a_tap       | 130ms
  a_beat      | 610ms
  nearly_read | 990ms
  barely_read | 1010ms
}

// Each is what she types, with a tap's pause between the keys.
table Action   | keys: List<Text> {
  take_tip     | ["y"]
  capital      | ["Y"]
  move         | [right]
  select       | [" "]
  limit        | ["t"]
  paint        | ["n"]
  paint_same   | ["t", "t", "t", "t", "p"]
  paint_undo   | ["r", "u"]
  undo         | ["u"]
  save         | ["s"]
  escape       | [escape]
  view         | ["v"]
  view_close   | ["v", escape]
  view_approve | ["v", "y"]
  ask          | ["q"]
  ask_stay     | ["q", escape]
  narrow       | [resize]
  narrow_widen | [resize, resize]
}

// It stands for making the window too narrow for the tip, or wide again.
const resize = ""

// What she knows from the screen and her watch. `unbroken` is how long the tip row has been up
// with this grid, and with no y.
type Reader { window: Window, unbroken: Duration = 0s, is_narrow: Bool = false }

fn Reader.new(sign: Str) -> Reader { Reader { window: unsaved_window(sign) } }

fn Reader.press(edit self, pause: Duration, key: Str) {
  (screen, week) = (copy @window.screen, @window.grid())
  has_row = screen.contains("Tip:") and not @window.is_asking() and not @is_narrow
  @unbroken += pause
  @window.press_after(pause, key)
  if key == resize {
    @is_narrow = not @is_narrow
    @window.resize((if @is_narrow { 30 } else { 100 }, 24))
  }

  has_changed = @window.grid() != week
  is_y = key is "y" | "Y"
  if is_y and screen.contains("Arriving") {
    is_offered = has_row and not screen.contains(" more saves")
    expect has_changed == (is_offered and @unbroken > 1s)
    if has_row {
      expect says_to_wait(@window) == (is_offered and not has_changed)
      expect @window.screen.contains("Press v") == not is_offered
    } else {
      expect @window.screen == screen
    }
  }

  if is_y or has_changed or not has_row { @unbroken = 0s }
}

fn play_reader(sign: Str, turns: [(Pause, Action)]) {
  var reader = Reader(sign)
  for (pause, action) in turns {
    for index, key in action.keys {
      if reader.window.has_quit() { return }
      reader.press(if index == 0 { pause.length } else { Pause.a_tap.length }, key)
    }
  }
}

test "y takes a tip just if its row has been up for a second, with that grid and no other y" (
  turns: List<(Pause, Action)>,
) {
  set_time_limit(120s)
  play_reader(tuesday_sign, turns.first_items(6)
    .flat_map(turn => [turn, (turn.0, Action.take_tip)]))
}

test "each key either starts the second again or leaves it running" {
  (before, after) = each((Pause.a_beat, Pause.a_beat), (:barely_read, :nearly_read))
  play_reader(tuesday_sign, [
    (before, each(Action.all)),
    (after, :take_tip),
    (:barely_read, :take_tip),
  ])
}

test "a change of the grid starts the second again, even if the tip stays the same" {
  var reader = Reader("NO PARKING: MON, 9:30AM-5PM\nPERMIT ONLY: SUN, 9AM-9:30AM")
  tip = row(reader.window.screen, "Tip")
  reader.press(reading_time, "n")
  expect row(reader.window.screen, "Tip") == tip
  reader.press(300ms, "y")
}

test "a tip that has more changes says to press v, however early the y" {
  play_reader(three_late_days, [(each(Pause.all), :take_tip)])

  var window = Window.on_sign(three_late_days)
  window.press_after(0s, "y")
  expect window.screen.contains("Press v")
}

test "a y that comes as the window grows doesn't approve what it was hiding" {
  var window = Window.blank((79, 24))
  window.press("{early_wednesday}v")
  window.wait()
  expect window.screen.contains("Enlarge the window")

  window.session.resize((80, 24))  // No frame is drawn between this and the key.
  window.type_ahead("y")
  expect window.screen.contains("Suggestion 1 of 2")
}

// The keys of each arrive together. Any n is undone, so that the tip stays the same.
table Burst          | keys: List<Text> {
  answer             | ["y"]
  answer_twice       | ["y", "Y"]
  move_and_answer    | ["+", "t", "y"]
  move               | ["+"]
  scroll             | [page_down]
  unused_key         | ["x"]
  leave              | [escape]
  leave_and_view     | [escape, right, "v"]
  view               | ["v"]
  view_and_answer    | ["v", "y"]
  view_answer_leave  | ["v", "y", "y", escape]
  view_leave_answer  | ["v", escape, right, "y"]
  ask_and_answer     | ["q", "y", escape, right, "y"]
  paint_and_answer   | ["n", "y", "u"]
  repaint_and_answer | ["n", "u", "y"]
}

table Width  | columns: Int | fits_tip: Bool | fits_suggestion: Bool {
  full       | 80           | true           | true
  just_short | 79           | true           | false
  narrow     | 30           | false          | false
}

// Unless she waits, her keys are already there when the program has finished with the last ones.
data Turn { waits: Bool = false, resizes_to: Width? = none, burst: Burst }

type Place = editor | suggestion | question

// What she knows from the screen and her keys. `has_read` is about the tip or the suggestion,
// whichever is up.
type Typist { place: Place = :editor, has_read: Bool = false, has_approved: Bool = false }

fn Typist.go_to(edit self, place: Place) { (@place, @has_read) = (place, false) }

fn Typist.press(edit self, key: Str) {
  if key == escape and @place != :editor { return @go_to(:editor) }

  match (@place, key) {
    (:editor | :suggestion, "y" | "Y") => if @has_read {
      @has_approved = true
      @go_to(:editor)
    }
    (:editor | :suggestion, "v") => @go_to(:suggestion)
    (:editor, "q") => @go_to(:question)
    (:editor, "n") => @has_read = false
    (:editor, "u") => @has_approved = false
    else => {}
  }
}

fn play_typist(starts_in_suggestion: Bool, turns: [Turn]) {
  var window = unsaved_window(four_lines), typist = Typist {}
  window.resize((Width.full.columns, 24))
  if starts_in_suggestion {
    window.press("v")
    typist.press("v")
  }

  start = window.grid()
  for turn in turns {
    if turn.waits {
      window.wait()
      typist.has_read = window.screen.contains("Tip: FRI, 4PM-4:30PM → NO PARKING")
        or window.screen.contains("but alters these rules")
    }

    if turn.resizes_to is some(width) {
      window.session.resize((width.columns, 24))  // No frame is drawn between this and the keys.
      fits = if typist.place == :editor { width.fits_tip } else { width.fits_suggestion }
      if not fits { typist.has_read = false }
    }

    window.type_ahead(turn.burst.keys.join(""))
    for key in turn.burst.keys { typist.press(key) }

    // Even two of them save just the one line.
    expect window.state.document.app.sign.line_count() == if typist.has_approved { 3 } else { 4 }
    if typist.has_approved { return }
    expect window.grid() == start
  }
}

test "y that's typed ahead counts just if she has waited with that change on the screen" (
  turns: List<Turn>,
) {
  set_time_limit(120s)
  play_typist(starts_in_suggestion: each(false, true), turns.first_items(8))
}

test "each burst of keys approves only what she has read, and so does a y after it" {
  play_typist(starts_in_suggestion: each(false, true), [
    Turn { waits: each(true, false), burst: each(Burst.all) },
    Turn { burst: :answer },
  ])
}

test "what she has read counts only if the window has had room for it ever since" {
  play_typist(starts_in_suggestion: each(false, true), [
    Turn { waits: true, resizes_to: each(Width.all), burst: each(Burst.answer, :unused_key) },
    Turn { resizes_to: :full, burst: :answer },
  ])
}

test "however long other keys keep the program busy, a y behind them doesn't count" {
  busy = List.filled(each(1..=5), Turn { burst: :unused_key })
  play_typist(starts_in_suggestion: each(false, true), busy + [Turn { burst: :answer }])
}
