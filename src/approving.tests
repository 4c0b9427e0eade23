// What `y` changes, for a tip or a suggestion that she has had time to read. approving_timing.tests
// has when it counts.
import io
import system { FakeDisk }
import ./reading
import ./samples {
  Stroke, four_lines, half_hours, hours, late_saturday, mon, noise, ordinary_curb, paid_sign,
  painted_with, sat, sun, three_late_days, week_of, with_a_slip,
}
import ./screens { row, sign_on, tip_on }
import ./week { Rule, Slot, Week, all_rules }
import ./window { Window, early_wednesday, escape, left, right, smallest }

with Fs, Disk, FileInfo, FileControl = FakeDisk.new()

const six_days = "2 HR PAID PARKING: MON-SAT, 9AM-8PM\n"

test "a tip that y won't take offers only v" {
  late_weekend = "2 HR PAID PARKING: MON-FRI, 9AM-8PM\n2 HR PAID PARKING: SAT & SUN, 9:30AM-8PM\n"
  var window = Window.on_sign(late_weekend, smallest)
  expect tip_on(window.screen)
    == "Tip: SAT, 9AM-9:30AM → 2 HR PAID PARKING and 1 more saves 1 line. v view"
  window.press("y")
  expect window.screen.contains("Press v") and window.sign() == late_weekend
  for key in ["v", "y"] { window.press(key) }
  expect sign_on(window.screen) == "2 HR PAID PARKING: DAILY, 9AM-8PM\n"
}

test "y takes the tip and saves nothing, and one u gives it back" {
  var window = Window.on_sign(late_saturday, each((100, 24), smallest))
  tip = tip_on(window.screen) else panic("it has a tip")
  window.press("y")
  expect window.sign() == six_days and tip_on(window.screen) is none
  expect window.top_row().starts_with("Curb sign (unsaved changes)")
  expect io.read_text("elm.txt") == late_saturday
  window.press("u")
  expect tip_on(window.screen) == tip and window.sign() == late_saturday
  window.press("ys")
  expect io.read_text("elm.txt") == six_days
}

test "y approves, and u takes it back" {
  for before_y in ["v", "", "v{escape}"] {
    var window = Window.blank()
    window.press("{early_wednesday}{before_y}")
    expect window.screen.contains("Sign: 2 lines") == (before_y != "v")
    window.press("y")
    expect window.screen.contains("Sign: 1 line")
    window.press("u")
    expect window.screen.contains("Sign: 2 lines")
  }
}

test "y takes the tip, and not the suggestion that she saw last" {
  var window = Window.on_sign(late_saturday)
  window.press("v")
  expect window.screen.contains("SAT, 9AM-9:30AM: FREE PARKING → 2 HR PAID PARKING")
  expect window.screen.contains("Suggestion 1 of 2")
  window.press("v")
  expect window.screen.contains("Suggestion 2 of 2")
  window.press(escape)
  expect sign_on(window.screen) == late_saturday
  window.press("y")
  expect sign_on(window.screen) == six_days
}

test "the next tip follows, and each has its own undo" {
  var window = Window.on_sign(four_lines)
  expect tip_on(window.screen)
    == "Tip: FRI, 4PM-4:30PM → NO PARKING saves 1 line. y approve  v view"
  window.press("y")
  expect tip_on(window.screen)
    == "Tip: SAT, 9AM-10AM → FREE PARKING saves 1 line. y approve  v view"
  three_lines = window.sign()
  window.press("y")
  expect three_lines.lines().size == 3 and tip_on(window.screen) is none
  expect window.sign() == "NO PARKING: MON-FRI, 4PM-6PM\nPAID PARKING: SAT & SUN, 10AM-NOON\n"
  for sign in [three_lines, four_lines] {
    window.press("u")
    expect sign_on(window.screen) == sign
  }
}

test "the grid and the drivers' rows show a tip's change as soon as it's taken" {
  var window = Window.on_sign("""
    PERMIT ONLY: MON-SAT, 10PM-6AM NEXT DAY
    PERMIT ONLY: SUN, 10PM-5:30AM NEXT DAY
    """)
  window.press(left.repeat(7))
  expect tip_on(window.screen)
    == "Tip: MON, 5:30AM-6AM → PERMIT ONLY saves 1 line. y approve  v view"
  expect row(window.screen, "Paying") == "Paying Leave by MON 10PM 16h 30m PERMIT ONLY begins"

  window.press("y")
  expect sign_on(window.screen) == "PERMIT ONLY: DAILY, 10PM-6AM NEXT DAY\n"
  expect window.screen.contains("Arriving MON 5:30AM: PERMIT ONLY")
  expect window.screen.contains("MON {"R".repeat(12)}·")
  expect row(window.screen, "Paying") == "Paying May not park"
}

test "y does nothing without a tip, and can give an exemption back" {
  residential = "2 HR PARKING, PERMITS EXEMPT: MON-FRI, 8AM-6PM\n"
  var window = Window.on_sign(residential)
  opened = window.screen
  expect tip_on(opened) is none and opened.starts_with("Curb sign (saved)")
  window.press("y")
  expect window.screen == opened

  window.press("e")
  expect tip_on(window.screen)
    == "Tip: MON, 9AM-9:30AM → 2 HR PARKING, PERMITS EXEMPT saves 1 line. y approve  v view"
  window.press("y")
  expect row(window.screen, "Permit holder") == "Permit holder No need to leave"
  expect window.sign() == residential
}

test "y keeps the block and the limit, and does nothing at the question about quitting" {
  var window = Window.on_sign(late_saturday)
  for keys in ["t {right}", "y"] { window.press(keys) }
  expect row(window.screen, "Selected").starts_with("Selected MON, 9AM-10AM.")
  expect window.sign() == six_days

  loading = "15 MIN LOADING ONLY: MON, 9AM-10AM\n{six_days.trim()} (EXCEPT AS ABOVE)\n"
  window.press("l")
  expect tip_on(window.screen) is not none and window.sign() == loading
  for key in ["q", "y"] { window.press(key) }
  expect window.is_asking()
  window.press(escape)
  expect sign_on(window.screen) == loading
}

test "a tip that doesn't show all of its changes isn't taken until she has viewed them" {
  var window = Window.on_sign(three_late_days, smallest)
  for key in [" ", "y"] { window.press(key) }
  expect row(window.screen, "Nothing changed").ends_with("Press v to see them.")
  expect window.sign() == three_late_days
  for key in ["v", "y"] { window.press(key) }
  expect window.screen.contains("Selected MON, 9AM-9:30AM.")
  expect window.sign() == "PERMIT ONLY: DAILY, 9AM-6PM\n"
}

test "a suggestion can save two lines, and one u gives them both back" {
  sign = """
    NO PARKING: FRI, 9AM-9:30AM
    PERMIT ONLY: FRI, 9:30AM-10AM
    PAID PARKING: MON-FRI, 9AM-6PM (EXCEPT AS ABOVE)

    """
  var window = Window.on_sign(sign)
  expect tip_on(window.screen)
    == "Tip: FRI, 9AM-9:30AM → PAID PARKING and 1 more saves 2 lines. v view"
  window.press("v")
  expect row(window.screen, "Suggestion").contains("saves 2 lines")
  expect window.screen.contains("FRI, 9AM-9:30AM: NO PARKING → PAID PARKING")
  expect window.screen.contains("FRI, 9:30AM-10AM: PERMIT ONLY → PAID PARKING")
  window.press("y")
  expect window.sign() == paid_sign and window.screen.contains("Arriving")
  window.press("u")
  expect window.sign() == sign
}

test "in any window, y takes the tip just if its hours and its rule's whole name are there" {
  size = (each(1, 20, 39, 40, 41, 42, 79, 80), each(1, 15, 16, 17, 18))
  var window = Window.on_sign(late_saturday, size)
  is_shown = window.screen.contains("SAT, 9AM-9:30AM → 2 HR PAID PARKING")
  window.press("y")
  expect window.sign() == if is_shown { six_days } else { late_saturday }
}

test "a change can't be approved in a window that's too small to show it" {
  var window = Window.blank(each((79, 24), (80, 17)))
  for keys in ["{early_wednesday}v", "y"] { window.press(keys) }
  expect window.screen.contains("Enlarge the window")
}

// The rest go by the screen alone: what she reads there has to be what `y` then does.

fn rule_named(heading: Str) -> Rule { reading.read_sign("{heading}: AT ALL TIMES").rules[0] }

// Makes the changes that the screen gives. A suggestion lists them as in "WED, 9AM-10AM: PERMIT
// ONLY → NO PARKING", and a tip as in "Tip: WED, 9AM-10AM → NO PARKING saves 1 line".
fn with_changes_shown(take week: Week, screen: Str) -> Week {
  // A change that's too wide goes on in the next row.
  rows = screen.lines().map(line => line.trim_end()).join("\n").replace("\n    →", " →")
  for line in rows.lines() {
    (start, some(rest)) = line.cut_text(" → ") else continue
    (when, from) = start.trim_prefix("Tip: ").cut_text(": ")
    is_tip = line.starts_with("Tip: ")
    expect is_tip == (from is none)

    to = rule_named(if is_tip { rest.cut_text(" sa").0 } else { rest })  // It may cut "saves" off.
    for slot, named in reading.read_sign("NO PARKING: {when}").rules {
      if named == :free { continue }
      if from is some(name) { expect week.rules[slot] == rule_named(name) }
      expect week.rules[slot] != to
      week.rules[slot] = to
    }
  }

  week
}

// Presses y in the smallest window, and returns whether that took a tip.
fn take_tip(week: Week) -> Bool {
  var window = Window.on_grid(week, smallest)
  var viewer = copy window, wide = copy window
  wide.resize((160, 18))
  (tip, whole_row) = (tip_on(window.screen), tip_on(wide.screen))
  window.press("y")
  taken = window.grid()

  // The row offers just the keys that work.
  if whole_row is some(words) {
    expect words.cut_text(". ").1 == if taken != week { "y approve  v view" } else { "v view" }
  }

  if tip is some(words) and not words.contains(" and ") {
    for key in ["v", "y"] { viewer.press(key) }
    expect taken == with_changes_shown(week, words) and taken == viewer.grid()
    window.press("u")
  }

  expect window.grid() == week
  taken != week
}

test "y makes the change on the tip row and no other, as v and y would, on any grid" (
  strokes: List<Stroke>,
  speck: Slot,
  rule: Rule,
) {
  set_time_limit(120s)
  var week = painted_with(strokes.first_items(4))
  week.rules[speck] = rule
  _ = take_tip(week)
}

test "y makes the change on the tip row and no other, as v and y would, on ordinary curbs" {
  var taken = 0
  for seed in 0..u64(40) {
    if take_tip(with_a_slip(ordinary_curb(seed, all_rules), seed + 1000)) { taken += 1 }
  }

  expect taken >= 5
}

test "the smallest window shows any rule whole, even at the time that has the longest name" {
  to = each(all_rules)
  from: Rule = if to == :permit { :no_parking } else { :permit }
  expect take_tip(week_of([hours(to, mon, sun, 0, 24), half_hours(from, sun, sun, 47, 49)]))
}

// Views and approves the first few suggestions, each from the same grid, and returns how many.
fn approve_each(week: Week, at_most: Int = 3) -> Int {
  start = Window.on_grid(week, smallest)
  count = min(start.state.document.app.suggestions.size, at_most)
  for index in 0..count {
    var window = copy start
    window.press("v".repeat(index + 1))
    (screen, offered) = (copy window.screen, window.sign())
    expect window.grid() == week

    window.press("y")
    approved = window.state.document.app.sign
    expect with_changes_shown(week, screen) == approved.week and offered == approved.text

    saved = start.state.document.app.sign.text.lines().size - approved.text.lines().size
    expect saved > 0 and row(screen, "Suggestion").contains(": saves {saved} line")

    window.press("u")
    expect window.grid() == week
  }

  count
}

test "approving makes the changes on the screen and no others, on any grid" (
  strokes: List<Stroke>,
  speck: Slot,
  rule: Rule,
) {
  set_time_limit(120s)
  var week = painted_with(strokes.first_items(4))
  week.rules[speck] = rule
  _ = approve_each(week)
}

test "approving makes the changes on the screen and no others, on ordinary curbs" {
  set_time_limit(120s)
  rules = each(samples.downtown_rules, all_rules)
  var approved = 0
  for seed in 0..u64(20) {
    approved += approve_each(with_a_slip(ordinary_curb(seed, rules), seed + 1000))
  }

  expect approved >= 15
}

test "the changes are all on the screen, however long the sign or their words" {
  loading = Rule.loading(:quarter_hour)
  specks = half_hours(:loading(:half_hour), mon, sat, 21, 22)
  week = each(
    week_of([hours(loading, mon, sun, 0, 24), specks]),
    week_of([hours(loading, mon, sun, 0, 24), half_hours(:loading(:half_hour), sun, sun, 47, 49)]),
    noise(1, all_rules[..3]),
  )

  expect approve_each(week, at_most: 1) == 1
}

test "six changes are all on the screen, above a sign that has no room" {
  var blocks: List<samples.Block> = [half_hours(:permit, mon, sat, 40, 41)]
  for index, rule in all_rules[..6] { blocks.push(hours(rule, sun, sun, index * 3, index * 3 + 3)) }

  var window = Window.on_grid(week_of(blocks), smallest)
  window.press("v")
  expect window.screen.count(" → ") == 6
  expect approve_each(week_of(blocks)) == 1
}

test "the widest changes are all on the screen, with the grid if there's room for it" {
  days = each(1..=6)
  week = week_of([
    hours(:paid(:quarter_hour, :exempt), mon, sun, 0, 24),
    half_hours(:paid(:half_hour, :exempt), mon, days - 1, 47, 48),
  ])

  for rows in [18, 24] {
    var window = Window.on_grid(week, (80, rows))
    window.press("v")
    screen = window.screen
    expect screen.count("→ 15 MIN PAID PARKING, PERMITS EXEMPT") == days
    expect screen.contains("y approve") and sign_on(screen).ends_with("EXEMPT: AT ALL TIMES\n")
    expect screen.contains("12am") == (days <= 3 or rows == 24)
  }

  expect approve_each(week, at_most: 1) == 1
}

test "a change of any rule is shown whole, even at the time that has the longest name" {
  (from, to) = (each(all_rules), each(Rule.free, :paid(:quarter_hour, :exempt)))
  if from == to or from == :free { return }  // This much free time costs no line.
  week = week_of([hours(to, mon, sun, 0, 24), half_hours(from, sun, sun, 47, 49)])
  expect approve_each(week, at_most: 1) == 1
}
