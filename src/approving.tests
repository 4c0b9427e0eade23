// An officer reads the tip row, and takes the tip where she is.
import io
import system { FakeDisk }
import ./reading
import ./samples {
  Stroke, four_lines, half_hours, hours, late_saturday, three_late_days, mon, ordinary_curb,
  paid_sign, painted_with, sun, week_of, with_a_slip,
}
import ./screens { row, sign_on }
import ./week { Rule, Slot, Week, all_rules }
import ./window { Window, escape, left, right, smallest }

with Fs, Disk, FileInfo, FileControl = FakeDisk.new()

const saturday_tip = "Tip: SAT, 9AM-9:30AM → 2 HR PAID PARKING saves 1 line. y approve  v view"
const six_days = "2 HR PAID PARKING: MON-SAT, 9AM-8PM\n"

fn tip_on(screen: Str) -> Text? {
  line = try screen.lines().first_where(line => line.starts_with("Tip"))
  line.trim_end()
}

test "the tip names the hours, the rule that they'd get and both keys" {
  expect tip_on(Window.on_sign(late_saturday, each((100, 24), smallest)).screen) == saturday_tip
}

test "the count of other changes follows the rule's name" {
  expect tip_on(Window.on_sign(three_late_days).screen)
    == "Tip: FRI, 9AM-9:30AM → PERMIT ONLY and 2 more saves 1 line. v view"
}

test "a tip that y won't take offers only v" {
  late_weekend = "2 HR PAID PARKING: MON-FRI, 9AM-8PM\n2 HR PAID PARKING: SAT & SUN, 9:30AM-8PM\n"
  var window = Window.on_sign(late_weekend, smallest)
  expect tip_on(window.screen)
    == "Tip: SAT, 9AM-9:30AM → 2 HR PAID PARKING and 1 more saves 1 line. v view"
  window.press("y")
  expect window.screen.contains("Press v") and window.sign() == late_weekend
  for key in ["v", "y"] { window.press(key) }
  expect sign_on(window.screen) == "2 HR PAID PARKING: DAILY, 9AM-8PM\n"
}

test "a narrow window cuts the tip off, and it keeps to one row" {
  window = Window.on_sign(late_saturday, (30, 24))
  expect window.screen.lines()[22..] is [tip, help]
    and tip == "Tip: SAT, 9AM-9:30AM → 2 HR P…"
    and help.starts_with("Arrows move")
}

test "y takes the tip and saves nothing, and one u gives it back" {
  var window = Window.on_sign(late_saturday, each((100, 24), smallest))
  window.press("y")
  expect window.sign() == six_days and tip_on(window.screen) is none
  expect window.top_row().starts_with("Curb sign (unsaved changes)")
  expect io.read_text("elm.txt") == late_saturday
  window.press("u")
  expect tip_on(window.screen) == saturday_tip and window.sign() == late_saturday
  window.press("ys")
  expect io.read_text("elm.txt") == six_days
}

test "y takes the tip, and not the suggestion that she saw last" {
  var window = Window.on_sign(late_saturday)
  window.press("v")
  expect window.screen.contains("SAT, 9AM-9:30AM: FREE PARKING → 2 HR PAID PARKING")
  expect window.screen.contains("Suggestion 1 of 2")
  window.press("v")
  expect window.screen.contains("Suggestion 2 of 2")
  window.press(escape)
  expect sign_on(window.screen) == late_saturday
  window.press("y")
  expect sign_on(window.screen) == six_days
}

test "the next tip follows, and each has its own undo" {
  var window = Window.on_sign(four_lines)
  expect tip_on(window.screen)
    == "Tip: FRI, 4PM-4:30PM → NO PARKING saves 1 line. y approve  v view"
  window.press("y")
  expect tip_on(window.screen)
    == "Tip: SAT, 9AM-10AM → FREE PARKING saves 1 line. y approve  v view"
  three_lines = window.sign()
  window.press("y")
  expect three_lines.lines().size == 3 and tip_on(window.screen) is none
  expect window.sign() == "NO PARKING: MON-FRI, 4PM-6PM\nPAID PARKING: SAT & SUN, 10AM-NOON\n"
  for sign in [three_lines, four_lines] {
    window.press("u")
    expect sign_on(window.screen) == sign
  }
}

test "the grid and the drivers' rows show a tip's change as soon as it's taken" {
  var window = Window.on_sign("""
    PERMIT ONLY: MON-SAT, 10PM-6AM NEXT DAY
    PERMIT ONLY: SUN, 10PM-5:30AM NEXT DAY
    """)
  window.press(left.repeat(7))
  expect tip_on(window.screen)
    == "Tip: MON, 5:30AM-6AM → PERMIT ONLY saves 1 line. y approve  v view"
  expect row(window.screen, "Paying") == "Paying Leave by MON 10PM 16h 30m PERMIT ONLY begins"

  window.press("y")
  expect sign_on(window.screen) == "PERMIT ONLY: DAILY, 10PM-6AM NEXT DAY\n"
  expect window.screen.contains("Arriving MON 5:30AM: PERMIT ONLY")
  expect window.screen.contains("MON {"R".repeat(12)}·")
  expect row(window.screen, "Paying") == "Paying May not park"
}

test "y does nothing without a tip, and can give an exemption back" {
  residential = "2 HR PARKING, PERMITS EXEMPT: MON-FRI, 8AM-6PM\n"
  var window = Window.on_sign(residential)
  opened = window.screen
  expect tip_on(opened) is none and opened.starts_with("Curb sign (saved)")
  window.press("y")
  expect window.screen == opened

  window.press("e")
  expect tip_on(window.screen)
    == "Tip: MON, 9AM-9:30AM → 2 HR PARKING, PERMITS EXEMPT saves 1 line. y approve  v view"
  window.press("y")
  expect row(window.screen, "Permit holder") == "Permit holder No need to leave"
  expect window.sign() == residential
}

test "y keeps the block and the limit, and does nothing at the question about quitting" {
  var window = Window.on_sign(late_saturday)
  for keys in ["t {right}", "y"] { window.press(keys) }
  expect row(window.screen, "Selected").starts_with("Selected MON, 9AM-10AM.")
  expect window.sign() == six_days

  loading = "15 MIN LOADING ONLY: MON, 9AM-10AM\n{six_days.trim()} (EXCEPT AS ABOVE)\n"
  window.press("l")
  expect tip_on(window.screen) is not none and window.sign() == loading
  for key in ["q", "y"] { window.press(key) }
  expect window.is_asking()
  window.press(escape)
  expect sign_on(window.screen) == loading
}

test "a tip that doesn't show all of its changes isn't taken until she has viewed them" {
  var window = Window.on_sign(three_late_days, smallest)
  for key in [" ", "y"] { window.press(key) }
  expect row(window.screen, "Nothing changed").ends_with("Press v to see them.")
  expect window.sign() == three_late_days
  for key in ["v", "y"] { window.press(key) }
  expect window.screen.contains("Selected MON, 9AM-9:30AM.")
  expect window.sign() == "PERMIT ONLY: DAILY, 9AM-6PM\n"
}

test "a suggestion can save two lines, and one u gives them both back" {
  sign = """
    NO PARKING: FRI, 9AM-9:30AM
    PERMIT ONLY: FRI, 9:30AM-10AM
    PAID PARKING: MON-FRI, 9AM-6PM (EXCEPT AS ABOVE)

    """
  var window = Window.on_sign(sign)
  expect tip_on(window.screen)
    == "Tip: FRI, 9AM-9:30AM → PAID PARKING and 1 more saves 2 lines. v view"
  window.press("v")
  expect row(window.screen, "Suggestion").contains("saves 2 lines")
  expect window.screen.contains("FRI, 9AM-9:30AM: NO PARKING → PAID PARKING")
  expect window.screen.contains("FRI, 9:30AM-10AM: PERMIT ONLY → PAID PARKING")
  window.press("y")
  expect window.sign() == paid_sign and window.screen.contains("Arriving")
  window.press("u")
  expect window.sign() == sign
}

test "in any window, y takes the tip just if its hours and its rule's whole name are there" {
  size = (each(1, 20, 39, 40, 41, 42, 79, 80), each(1, 15, 16, 17, 18))
  var window = Window.on_sign(late_saturday, size)
  is_shown = window.screen.contains("SAT, 9AM-9:30AM → 2 HR PAID PARKING")
  window.press("y")
  expect window.sign() == if is_shown { six_days } else { late_saturday }
}

// Makes the change that the tip row gives, going by its words alone.
fn with_tip_taken(take week: Week, tip: Str) -> Week {
  (when, some(rest)) = tip.trim_prefix("Tip: ").cut_text(" → ") else panic("{tip} has no rule")
  name = rest.cut_text(" sa").0
  for slot, named in reading.read_sign("NO PARKING: {when}").rules {
    if named != :free {
      week.rules[slot] = reading.read_sign("{name}: AT ALL TIMES").rules[0]
    }
  }

  week
}

// Presses y in the smallest window, and returns whether that took a tip.
fn take_tip(week: Week) -> Bool {
  var window = Window.on_grid(week, smallest)
  var viewer = copy window, wide = copy window
  wide.resize((160, 18))
  (tip, whole_row) = (tip_on(window.screen), tip_on(wide.screen))
  window.press("y")
  taken = window.grid()

  // The row offers just the keys that work.
  if whole_row is some(words) {
    expect words.cut_text(". ").1 == if taken != week { "y approve  v view" } else { "v view" }
  }

  if tip is some(words) and not words.contains(" and ") {
    for key in ["v", "y"] { viewer.press(key) }
    expect taken == with_tip_taken(week, words) and taken == viewer.grid()
    window.press("u")
  }

  expect window.grid() == week
  taken != week
}

test "y makes the change on the tip row and no other, as v and y would, on any grid" (
  strokes: List<Stroke>,
  speck: Slot,
  rule: Rule,
) {
  set_time_limit(120s)
  var week = painted_with(strokes.first_items(4))
  week.rules[speck] = rule
  _ = take_tip(week)
}

test "y makes the change on the tip row and no other, as v and y would, on ordinary curbs" {
  var taken = 0
  for seed in 0..u64(40) {
    if take_tip(with_a_slip(ordinary_curb(seed, all_rules), seed + 1000)) { taken += 1 }
  }

  expect taken >= 5
}

test "the smallest window shows any rule whole, even at the time that has the longest name" {
  to = each(all_rules)
  from: Rule = if to == :permit { :no_parking } else { :permit }
  expect take_tip(week_of([hours(to, mon, sun, 0, 24), half_hours(from, sun, sun, 47, 49)]))
}
