// An officer selects hours, chooses a limit, paints them and exempts permits.
import io
import system { FakeDisk }
import extra/term_ui as ui
import ./screens { expect_rows, minute_named, sign_on, without_permits }
import ./window {
  Window, down, end, escape, home, left, right, screen_after, smallest, up, whole_week,
  working_hours,
}

with Fs, Disk, FileInfo, FileControl = FakeDisk.new()

test "a new week is free" {
  expect screen_after("").contains("WED {"·".repeat(48)}")
  expect screen_after("").contains("needs no sign")
}

test "each brush paints the half hour at the cursor" {
  (key, rule) =
    each(("n", "NO PARKING"), ("l", "LOADING ONLY"), ("P", "PAID PARKING"), ("r", "PERMIT ONLY"))
  expect screen_after(key).contains("{rule}: MON, 9AM-9:30AM")
  expect screen_after("{key}f").contains("needs no sign")
}

test "a block is shown before it's painted" {
  var window = Window.blank()
  window.press(working_hours)
  expect window.screen.contains("Selected MON-FRI, 9AM-6PM.")
  expect ui.highlighted_text(window.frame()).trim() == List.filled(5, "·".repeat(18)).join("\n")
}

test "a block is painted with the chosen limit" {
  screen = screen_after("tttt{working_hours}p")
  expect screen.contains("FRI {"·".repeat(18)}P2h{"P".repeat(15)}{"·".repeat(12)}")
  expect screen.contains("Sign: 1 line") and screen.contains("2 HR PAID PARKING: MON-FRI, 9AM-6PM")
}

test "t goes round the limits, which no parking and permit periods don't take" {
  presses = each(0..=7)
  limit = ["", "15 MIN ", "30 MIN ", "1 HR ", "2 HR ", "3 HR ", "4 HR ", ""][presses]
  expect sign_on(screen_after("{"t".repeat(presses)}n{right}l{right}r{right}p")).lines() == [
    "NO PARKING: MON, 9AM-9:30AM",
    "{limit}LOADING ONLY: MON, 9:30AM-10AM",
    "PERMIT ONLY: MON, 10AM-10:30AM",
    "{limit}PAID PARKING: MON, 10:30AM-11AM",
  ]
}

test "Esc or Space drops a block" {
  var window = Window.blank()
  for keys in ["{working_hours}{each(escape, " ")}", "p"] { window.press(keys) }
  expect window.screen.contains("PAID PARKING: FRI, 5:30PM-6PM")
}

test "a night can be painted across the end of the week" {
  expect screen_after("{home} {left}n").contains("NO PARKING: SUN, 11:30PM-12:30AM NEXT DAY")
  expect screen_after("{home} {end}{up}r").contains("PERMIT ONLY: SUN & MON, ALL DAY")
}

test "w needs a limit, and keeps the block until there is one" {
  var window = Window.on_sign("", smallest)
  window.press("{left}{left} {right.repeat(19)}{down.repeat(4)}w")
  expect window.screen.contains("needs no sign") and window.screen.contains("choose a limit")
  window.press("tttt")
  expect window.screen.contains("Selected MON-FRI, 8AM-6PM.")
  window.press("w")
  expect window.screen.contains("FRI {"·".repeat(16)}W2h{"W".repeat(17)}{"·".repeat(12)}")
  expect window.sign() == "2 HR PARKING: MON-FRI, 8AM-6PM\n"
}

test "w paints each limit, and f paints free time whatever the limit" {
  presses = each(1..=6)
  limit = ["15 MIN", "30 MIN", "1 HR", "2 HR", "3 HR", "4 HR"][presses - 1]
  var window = Window.on_sign("", smallest)
  window.press("{"t".repeat(presses)}{each("w", "W")}")
  expect window.screen.contains(" t  Time limit: {limit}")
  expect window.sign() == "{limit} PARKING: MON, 9AM-9:30AM\n"
  window.press("f")
  expect window.screen.contains("needs no sign")
}

test "a street joins a permit zone without being repainted, and one u or e takes that back" {
  cleaning = "NO PARKING: TUE, 9AM-11AM"
  before = "{cleaning}\n2 HR PARKING: MON-FRI, 8AM-6PM (EXCEPT AS ABOVE)\n"
  var window = Window.on_sign(before, smallest)
  window.press("{whole_week}es")
  expect not window.screen.contains("Selected")
  expect io.read_text("elm.txt")
    == "{cleaning}\n2 HR PARKING, PERMITS EXEMPT: MON-FRI, 8AM-6PM (EXCEPT AS ABOVE)\n"

  window.arrive_at(minute_named("MON 9AM"))
  expect window.screen.contains("Arriving MON 9AM: 2 HR PARKING, PERMITS EXEMPT")
  expect_rows(window.screen, ["Permit holder"], "Leave by TUE 9AM 1d NO PARKING begins")
  expect_rows(window.screen, without_permits, "Leave by MON 11AM 2h 2 HR limit is up")

  window.press(each("u", "{whole_week}e"))
  expect window.sign() == before
}

test "a half hour that loses its exemption is offered it back" {
  residential = "2 HR PARKING, PERMITS EXEMPT: MON-FRI, 8AM-6PM"
  with_a_gap = "2 HR PARKING: MON, 9AM-9:30AM\n{residential} (EXCEPT AS ABOVE)\n"
  var window = Window.on_sign(residential, smallest)
  window.press("e")
  expect window.screen.contains("Tip:") and window.sign() == with_a_gap
  window.press("v")
  expect window.screen.contains("MON, 9AM-9:30AM: 2 HR PARKING → 2 HR PARKING, PERMITS EXEMPT")
  window.press("e{escape}")
  expect window.sign() == with_a_gap
  for key in ["v", "y"] { window.press(key) }
  expect window.sign() == "{residential}\n"

  // Painting over it drops the exemption too.
  window.press("ttttw")
  expect window.sign() == with_a_gap

  window.press("ne")
  expect window.screen.contains("only paid and time-limited hours can exempt permits")
  expect window.sign().starts_with("NO PARKING: MON, 9AM-9:30AM")
  window.press("u")
  expect not window.screen.contains("Nothing changed") and window.sign() == with_a_gap
}

test "e keeps a block that has nothing to exempt" {
  sign = "LOADING ONLY: MON, 9AM-10AM\nPERMIT ONLY: MON, 10AM-11AM\n"
  var window = Window.on_sign(sign, smallest)
  window.press(" {right.repeat(5)}e")
  expect window.screen.contains("Nothing changed") and window.sign() == sign
  window.press(right)
  expect window.screen.contains("Selected MON, 9AM-12:30PM.")
}
