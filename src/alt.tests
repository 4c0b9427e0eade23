// An officer presses Alt and a character, which her terminal sends as Esc and that character.
import io
import system { FakeDisk }
import ./samples { tuesday_sign }
import ./screens { sign_on }
import ./window { Window, down, end, escape, home, left, right, up }

with Fs, Disk, FileInfo, FileControl = FakeDisk.new()

const mornings = "NO PARKING: MON-FRI, 7AM-9:30AM\n"

fn alt(character: Str) -> Text { "{escape}{character}" }

test "Alt and a letter neither paints, quits, undoes nor saves, but Esc and a later letter does" {
  var window = Window.on_sign(mornings)
  for keys in [alt("f"), alt("l"), alt("q"), " {right}{alt("l")}"] {
    window.press(keys)
    expect sign_on(window.screen) == mornings and window.top_row() == "Curb sign (saved): elm.txt"
    expect not window.has_quit() and not window.screen.contains("Selected")
  }

  window.press("{left}{escape}")
  window.press_after(300ms, "f")
  for letter in ["u", "s"] { window.press(alt(letter)) }
  expect sign_on(window.screen) == "NO PARKING: MON, 7AM-9AM\nNO PARKING: TUE-FRI, 7AM-9:30AM\n"
  expect io.read_text("elm.txt") == mornings
}

test "Alt and a letter closes a suggestion or the question, and Esc and an arrow are two keys" {
  var window = Window.on_sign(tuesday_sign)
  window.press("v")
  window.press(alt("y"))
  expect window.screen.contains("Arriving") and sign_on(window.screen) == tuesday_sign

  window.press("nq")
  window.press(alt("s"))
  expect not window.is_asking() and not window.has_quit()
  expect io.read_text("elm.txt") == tuesday_sign

  window.press(" ")
  window.press("{escape}{right}")
  expect not window.screen.contains("Selected") and window.screen.contains("Arriving MON 9:30AM")
}

// The keys that bring up each screen. She then reads it, so that y or s would work.
table Screen | keys: Str {
  saved      | ""
  painted    | "n"
  block      | "t {right}"
  refusal    | "w"
  suggestion | "v"
  question   | "nq"
  warning    | "ns"
}

// The file holds another sign by now, so any save would show.
fn window_at(screen: Screen) -> Window {
  var window = Window.on_sign(tuesday_sign)
  io.save("elm.txt", mornings)
  window.press(screen.keys)
  window.wait()
  window
}

// What she's left with after typing these, a moment apart, and then y.
fn outcome(take window: Window, bursts: [Text]) -> List<(Text, Text, Bool)> {
  var seen = List<(Text, Text, Bool)>()
  for keys in [bursts, ["y"]] {
    for burst in keys { window.press_after(100ms, burst) }
    seen.push((window.screen, io.read_text("elm.txt"), window.has_quit()))
  }

  seen
}

test "on any screen, Alt and any character does just what Esc does" {
  set_time_limit(120s)
  window = window_at(each(Screen.all))
  after_escape = outcome(window, [escape])
  for character in List.filled_by(95, index => "{Char(u8(32 + index))}") + ["é", "→"] {
    expect outcome(window, [alt(character)]) == after_escape
  }
}

test "on any screen, Esc and a key that isn't a character are two keys" {
  window = window_at(each(Screen.all))
  for key in [left, right, up, down, home, end, "\x1bOC", escape] {
    expect outcome(window, ["{escape}{key}"]) == outcome(window, [escape, key])
  }
}

// `alone` is what it should come to.
table Typed  | keys: Text | alone: Str {
  paint      | "n"        | "n"
  undo       | "u"        | "u"
  select     | " "        | " "
  view       | "v"        | "v"
  move       | right      | right
  alt_paint  | alt("f")   | escape
  alt_shift  | alt("P")   | escape
  alt_undo   | alt("u")   | escape
  alt_select | alt(" ")   | escape
}

test "in a burst of keys, Alt takes away its own character and no other" (burst: List<Typed>) {
  set_time_limit(120s)
  (window, typed) = (Window.on_sign(mornings), burst.first_items(6))
  expect outcome(window, [typed.map(key => key.keys).join("")])[0]
    == outcome(window, typed.map(key => copy key.alone))[0]
}
