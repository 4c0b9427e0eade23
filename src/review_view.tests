// A suggestion's screen. approving.tests compares what it lists with what `y` then does.
import system { FakeDisk }
import ./samples { paid_sign }
import ./window { Window, down, early_wednesday, escape, right, screen_after, smallest }

with Fs, Disk, FileInfo, FileControl = FakeDisk.new()

test "a review lists the change, marks it, and shows the sign that would result" {
  var window = Window.blank()
  window.press("{early_wednesday}v")
  expect window.screen.contains("Suggestion 1 of 2: saves 1 line")
  expect window.screen.contains("WED, 8:30AM-9AM: PAID PARKING → FREE PARKING")
  expect window.screen.contains("PAID PARKING: MON-FRI, 9AM-6PM")
  expect ui.highlighted_text(window.frame()).trim() == "·"
}

test "the longest list of changes fits in the smallest window" {
  var window = Window.blank(smallest)
  window.press("tt {down.repeat(5)}lv")
  expect window.screen.count("30 MIN LOADING ONLY → FREE PARKING") == 6
  expect window.screen.contains("y approve")
}

test "no other key approves or paints while a suggestion is shown" {
  var window = Window.blank()
  window.press("{early_wednesday}v")
  window.press("{each("\r", " ", "n", "f", "w", "e", "u")}{escape}")
  expect window.screen == screen_after(early_wednesday)
}

test "q, t and moving leave a suggestion's screen as it is" {
  var window = Window.on_sign(paid_sign)
  window.press("nv")
  shown = window.screen
  expect shown.contains("Suggestion 1")
  for key in ["q", "t", right, down, "+"] {
    window.press(key)
    expect window.screen == shown and not window.has_quit()
  }
}

test "a sign that hasn't been approved isn't saved" {
  _ = screen_after("{early_wednesday}vs")
  expect not Fs.files.has("elm.txt")
}
