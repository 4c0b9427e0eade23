// The editor's tip row, its sign and its bottom row.
import system { FakeDisk }
import ./samples { high_street_sign, late_saturday, paid_sign, three_late_days }
import ./screens { row, sign_on, tip_on }
import ./window {
  Window, early_wednesday, page_down, page_up, right, screen_after, smallest, working_hours,
}

with Fs, Disk, FileInfo, FileControl = FakeDisk.new()

test "a change that would save a line is pointed out" {
  expect not screen_after("{working_hours}p").contains("Tip")
  screen = screen_after(early_wednesday)
  expect screen.contains("Sign: 2 lines")
  expect row(screen, "Tip") == "Tip: WED, 8:30AM-9AM → FREE PARKING saves 1 line. y approve v view"
}

test "the tip names the hours, the rule that they'd get and both keys" {
  expect tip_on(Window.on_sign(late_saturday, each((100, 24), smallest)).screen)
    == "Tip: SAT, 9AM-9:30AM → 2 HR PAID PARKING saves 1 line. y approve  v view"
}

test "the count of other changes follows the rule's name" {
  expect tip_on(Window.on_sign(three_late_days).screen)
    == "Tip: FRI, 9AM-9:30AM → PERMIT ONLY and 2 more saves 1 line. v view"
}

test "a narrow window cuts the tip off, and it keeps to one row" {
  window = Window.on_sign(late_saturday, (30, 24))
  expect window.screen.lines()[22..] is [tip, help]
    and tip == "Tip: SAT, 9AM-9:30AM → 2 HR P…"
    and help.starts_with("Arrows move")
}

test "a long sign scrolls" {
  ragged = "n{right}l{right}p{right}r{right}t".repeat(4)
  expect not screen_after(ragged).contains("1 HR PAID PARKING")
  expect screen_after("{ragged}{page_down}").contains("1 HR PAID PARKING")
}

test "PgDn and PgUp scroll the sign as far as either end" {
  var window = Window.on_sign(high_street_sign, smallest)
  lines = high_street_sign.lines()
  for (key, top) in [
    ("", 0),
    (page_down, 1),
    (page_down, 2),
    (page_down, 2),
    (page_up, 1),
    (page_up, 0),
  ] {
    window.press(key)
    expect sign_on(window.screen).lines() == lines[top..top + 2]
  }
}

test "the reason that a key did nothing stays through a save and a scroll, until she moves" {
  var window = Window.on_sign(paid_sign)
  for key in ["w", "s", page_down] {
    window.press(key)
    expect window.bottom_row() == "Nothing painted: choose a limit with t, and then press w."
  }

  before = window.screen
  window.press("\x1b[1;3C")  // Alt-Right
  expect window.screen == before

  window.press("+")
  expect window.screen.contains("Arriving MON 9:01AM")
  expect window.bottom_row()
    == "Arrows move  +/- minute  Space select  u undo  PgUp/Dn scroll  s save  q quit"
}
