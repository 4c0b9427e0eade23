// Two windows, and a person with a text editor, all at work on one file.
import file_details
import io
import system { FakeDisk }
import ./reading
import ./samples { paid_sign }
import ./sign { Sign }
import ./week { Week }
import ./window { Window, down, escape, right, smallest }

with Fs, Disk, FileInfo, FileControl = FakeDisk.new()

const warning = "NOT SAVED: the file now holds another sign. Press s again to replace it"
const saved = "Curb sign (saved): elm.txt"

const paid_below = "PAID PARKING: MON-FRI, 9AM-6PM (EXCEPT AS ABOVE)\n"
const sign_of_a = "NO PARKING: MON, 9AM-9:30AM\n{paid_below}"
const sign_of_b = "LOADING ONLY: TUE, 9AM-9:30AM\n{paid_below}"

fn file() -> Text? {
  io.read_text("elm.txt") catch io.Error { reason: :missing, .. } { return none }
}

fn two_windows() -> (Window, Window) {
  io.save("elm.txt", paid_sign)
  (Window.open("elm.txt", smallest), Window.open("elm.txt", smallest))
}

// Both have the file open, and then A saves her sign.
fn after_a_saves() -> (Window, Window) {
  var (a, b) = two_windows()
  a.press("ns")
  expect a.top_row() == saved and file() == sign_of_a
  (a, b)
}

test "a save warns before it replaces another window's sign, and the warning stays up" {
  var (_, b) = after_a_saves()
  b.press("{down}ls")
  expect b.top_row() == warning and file() == sign_of_a
  b.press(right)
  expect b.top_row() == warning
  b.press("s")
  expect b.top_row() == saved and file() == sign_of_b
}

test "a double tap only warns, and she can then save and quit" {
  var (_, b) = after_a_saves()
  b.press("{down}l")
  b.press("ss")
  expect b.top_row() == warning and file() == sign_of_a
  b.press("q")
  expect b.is_asking()
  b.press("s")
  expect b.has_quit() and file() == sign_of_b
}

test "s is ignored for half a second after a warning, whatever she types meanwhile" {
  var (_, b) = after_a_saves()
  b.press("{down}ls")
  for delay in each([100ms, 100ms, 300ms], [1ms, 1ms, 498ms], [498ms, 1ms, 1ms]) {
    b.press_after(delay, each("s", "qs", "{right}s"))
    expect b.top_row() == warning and not b.is_asking() and file() == sign_of_a
  }

  b.press_after(5ms, "s")
  expect b.top_row() == saved and file() == sign_of_b
}

test "the half second begins when the warning is drawn, however long that takes" {
  var (_, b) = after_a_saves()
  b.press("{down}ls")
  b.type_ahead("")
  b.press_after(499ms, "s")
  expect b.top_row() == warning and file() == sign_of_a
}

test "an s that the program is too busy to take within the half second is still ignored" {
  var (_, b) = after_a_saves()
  b.press("{down}ls")
  b.press_after(100ms, right)
  b.type_ahead("s")
  expect b.top_row() == warning and file() == sign_of_a
}

test "a fresh warning has its own half second" {
  var (_, b) = after_a_saves()
  b.press("{down}ls")
  io.save("elm.txt", "NO PARKING: AT ALL TIMES")
  for delay in [1s, 499ms] {
    b.press_after(delay, "s")
    expect b.top_row() == warning and file() == "NO PARKING: AT ALL TIMES"
  }
}

test "she's warned afresh about yet another sign" {
  var (a, b) = after_a_saves()
  b.press("{down}ls")
  expect b.top_row() == warning
  a.press("{down}ns")
  expect a.top_row() == saved
  b.press("s")
  expect b.top_row() == warning and file() == "NO PARKING: MON & TUE, 9AM-9:30AM\n{paid_below}"
  b.press("s")
  expect b.top_row() == saved and file() == sign_of_b
}

test "save and quit warns too, and stays in the editor" {
  var (_, b) = after_a_saves()
  b.press("{down}l{each("qs", "qss", "sqs")}")
  expect b.top_row() == warning and not b.is_asking() and not b.has_quit()
  b.press("qd")
  expect b.has_quit() and file() == sign_of_a
}

test "there's no warning if the file has nothing to lose" {
  var (a, b) = two_windows()
  match each("retyped", "removed", "the same sign") {
    "retyped" => io.save("elm.txt", "paid parking: mon-fri, 9am-6pm")
    "removed" => io.remove("elm.txt")
    else => a.press("ns")
  }

  b.press("ns")
  expect b.top_row() == saved and file() == sign_of_a
}

test "a sign that appears gets a warning, which doesn't let her replace what isn't a sign" {
  var b = Window.open("elm.txt", smallest)
  io.save("elm.txt", each("NO PARKING: AT ALL TIMES", ""))
  b.press("ns")
  expect b.top_row() == warning
  io.save("elm.txt", "buy milk")
  for _ in 0..2 {
    b.press("s")
    expect b.top_row() == "NOT SAVED: elm.txt now holds something that isn't a sign"
    expect file() == "buy milk"
  }
}

test "a save leaves a line that was added by hand and would have no effect" {
  var (_, b) = two_windows()
  by_hand = "{paid_sign}NO PARKING: TUE, 9AM-10AM (EXCEPT AS ABOVE)\n"
  io.save("elm.txt", by_hand)
  b.press("ns")
  expect b.top_row() == "NOT SAVED: elm.txt now holds something that isn't a sign"
  expect file() == by_hand
}

test "a pipe in the file's place fails the save, and she can go on and save once it's gone" {
  var (_, b) = two_windows()
  io.remove("elm.txt")
  file_details.make_pipe("elm.txt", 0o600)
  b.press("ns")
  expect b.top_row().starts_with("NOT SAVED: elm.txt: it's a pipe")
  b.press(right)
  expect b.screen.contains("Arriving MON 9:30AM")
  io.remove("elm.txt")
  b.press("s")
  expect b.top_row() == saved and file() == sign_of_a
}

test "a warning counts as unsaved, and stays through an undo, a suggestion and a question" {
  var (_, b) = after_a_saves()
  b.press("{down}ls")
  for keys in ["v", escape, "u", "q"] {
    b.press(keys)
    expect b.top_row() == warning
    expect b.screen.contains("Suggestion 1") == (keys == "v") and b.is_asking() == (keys == "q")
  }
}

// The first sync is the new file's. The second is the folder's, once the file has been replaced.
test "her own failed saves bring no warning, whether or not they reached the file" {
  var (a, _) = two_windows()
  for keys in ["ns", each("ls", "us", "s")] {
    Fs.syncs_before_failure = each(0, 1)
    a.press(keys)
    expect a.top_row().starts_with("NOT SAVED: elm.txt")
  }

  Fs.syncs_before_failure = none
  a.press("{each("r", "uu")}s")
  expect a.top_row() == saved and file() == a.state.document.app.sign.text
}

test "a sign that she failed to write isn't hers when someone else saves it" {
  var (a, b) = two_windows()
  is_a_first = each(true, false)
  if is_a_first { a.press("ns") }
  Fs.syncs_before_failure = 0
  b.press("ns")
  Fs.syncs_before_failure = none
  if not is_a_first { a.press("ns") }
  b.press("ls")
  expect b.top_row() == warning and file() == sign_of_a
}

test "a save that fails uses up the warning" {
  var (_, b) = after_a_saves()
  b.press("{down}ls")
  Fs.syncs_before_failure = 0
  b.press("s")
  expect b.top_row().starts_with("NOT SAVED: elm.txt")
  Fs.syncs_before_failure = none
  b.press("s")
  expect b.top_row() == warning and file() == sign_of_a
}

table Keys   | typed: List<Text> {
  save       | ["s"]
  save_twice | ["s", "S"]
  paint_save | ["n", "s"]
  other_save | ["l", "s"]
  undo_save  | ["u", "s"]
  quit_save  | ["q", "s"]
  save_quit  | ["s", "q"]
  paint      | ["r"]
  undo       | ["u"]
  move       | [right]
  escape     | [escape]
}

table Edit   | text: Text? {
  removed    | none
  emptied    | ""
  as_it_was  | paid_sign
  retyped    | "\n{paid_sign.lower_ascii()}"
  as_a_would | sign_of_a
  corrected  | "NO PARKING: AT ALL TIMES"
  not_a_sign | "buy milk"
}

data Turn { by_hand: Edit?, is_second_window: Bool, waits: Bool, keys: Keys }

// What one officer knows, going by the rules on saving in NOTES.md. It's kept apart from the
// program's state.
type Officer {
  own: Week?,
  warned_of: Week? = none,
  has_seen_warning: Bool = false,
  has_failed: Bool = false,
  is_asked: Bool = false,
  has_quit: Bool = false,
}

// Does what a key should do, to her and to the file, when this grid is on her screen.
fn Officer.press(edit self, key: Str, on_screen: Week, edit text: Text?) {
  is_unsaved = @has_failed or @warned_of is not none or @own != on_screen
  if key == "q" and is_unsaved { @is_asked = true }
  if key == "q" and not is_unsaved { @has_quit = true }
  if key == escape { @is_asked = false }
  if key is not ("s" | "S") { return }

  is_quitting = replace(edit @is_asked, false)
  if @warned_of is not none and not @has_seen_warning { return }
  warned_of = replace(edit @warned_of, none)
  (@has_seen_warning, @has_failed) = (false, text == "buy milk")
  if @has_failed { return }

  grid = text.map(words => reading.read_sign(words))
  if not [none, @own, on_screen, warned_of].has(grid) {
    @warned_of = grid
    return
  }

  (text, @own, @has_quit) = (Sign(on_screen).text, on_screen, is_quitting)
}

test "whoever writes the file, s replaces just what she knows of or was shown a warning about" (
  turns: List<Turn>,
) {
  set_time_limit(120s)
  (a, b) = two_windows()
  var windows = [a, b], text = file()
  var officers = List.filled(2, Officer { own: reading.read_sign(paid_sign) })
  for turn in turns.first_items(12) {
    if turn.by_hand is some(change) {
      text = change.text
      if text is some(words) { io.save("elm.txt", words) } else { io.remove("elm.txt") }
    }

    who = if turn.is_second_window { 1 } else { 0 }
    edit window = windows[who]
    edit officer = officers[who]
    if turn.waits {
      window.wait()
      officer.has_seen_warning = true
    }

    for key in turn.keys.typed {
      if officer.has_quit { break }
      window.type_ahead(key)
      officer.press(key, window.grid(), edit text)
      expect file() == text and window.has_quit() == officer.has_quit
      if officer.has_quit { break }
      expect (window.top_row() == warning) == (officer.warned_of is not none)
      expect window.is_asking() == officer.is_asked
    }
  }
}
