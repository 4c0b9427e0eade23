// An officer presses y at her own speed, which may be too fast to read the tip.
import io
import system { FakeDisk }
import ./samples { saturday_mended, tuesday_sign }
import ./screens { Window, right, row, sign_on }

with Fs, Disk, FileInfo, FileControl = FakeDisk.new()

const reading_time = 2s

fn window_on(sign: Str) -> Window {
  io.save("elm.txt", sign)
  Window("elm.txt", (100, 24))
}

fn says_to_wait(screen: Str) -> Bool { screen.lines()[23].contains("wait a second") }

test "a double tap takes one tip, and the next is taken once she has read it" {
  var window = window_on(tuesday_sign)
  window.press_after(reading_time, "y")
  window.press_after(100ms, "y")
  expect sign_on(window.screen) == saturday_mended and says_to_wait(window.screen)
  expect row(window.screen, "Tip")
    == "Tip: TUE, 8AM-9AM → FREE PARKING saves 1 line. y approve v view"

  window.press_after(reading_time, right)
  window.press_after(100ms, "y")
  expect sign_on(window.screen) == "2 HR PAID PARKING: MON-SAT, 9AM-8PM\n"

  window.press_after(reading_time, "u")
  expect sign_on(window.screen) == saturday_mended
  window.press_after(300ms, "y")
  expect sign_on(window.screen) == saturday_mended
}

test "holding y takes one tip, and so does a double tap after v" {
  var window = window_on(tuesday_sign)
  window.press_after(reading_time, "y")
  window.press_after(700ms, "y")
  for _ in 0..90 { window.press_after(33ms, "y") }
  expect sign_on(window.screen) == saturday_mended

  window.press_after(100ms, "u")
  expect sign_on(window.screen) == tuesday_sign

  for (delay, key) in [(100ms, "v"), (300ms, "y"), (100ms, "y")] { window.press_after(delay, key) }
  expect sign_on(window.screen) == saturday_mended
}
