// An officer presses Alt and a character, which her terminal sends as Esc and that character.
import io
import system { FakeDisk }
import ./samples { tuesday_sign }
import ./screens { Window, left, right, sign_on }

with Fs, Disk, FileInfo, FileControl = FakeDisk.new()

const escape = "\x1b"
const mornings = "NO PARKING: MON-FRI, 7AM-9:30AM\n"

fn alt(character: Str) -> Text { "{escape}{character}" }

fn window_on(sign: Str) -> Window {
  io.save("elm.txt", sign)
  Window("elm.txt", (100, 24))
}

test "Alt and a letter neither paints, quits, undoes nor saves, but Esc and a later letter does" {
  var window = window_on(mornings)
  for keys in [alt("f"), alt("l"), alt("q"), " {right}{alt("l")}"] {
    window.press(keys)
    expect sign_on(window.screen) == mornings and window.top_row() == "Curb sign (saved): elm.txt"
    expect not window.session.has_quit() and not window.screen.contains("Selected")
  }

  window.press("{left}{escape}")
  window.press_after(300ms, "f")
  for letter in ["u", "s"] { window.press(alt(letter)) }
  expect sign_on(window.screen) == "NO PARKING: MON, 7AM-9AM\nNO PARKING: TUE-FRI, 7AM-9:30AM\n"
  expect io.read_text("elm.txt") == mornings
}

test "Alt and a letter closes a suggestion or the question, and Esc and an arrow are two keys" {
  var window = window_on(tuesday_sign)
  window.press("v")
  window.press(alt("y"))
  expect window.screen.contains("Arriving") and sign_on(window.screen) == tuesday_sign

  window.press("nq")
  window.press(alt("s"))
  expect not window.is_asking() and not window.session.has_quit()
  expect io.read_text("elm.txt") == tuesday_sign

  window.press(" ")
  window.press("{escape}{right}")
  expect not window.screen.contains("Selected") and window.screen.contains("Arriving MON 9:30AM")
}
