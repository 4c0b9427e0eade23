// An officer reads the tip row, and takes the tip where she is.
import io
import system { FakeDisk }
import extra/term_ui as ui
import ./document { Document }
import ./reading
import ./samples {
  Stroke, half_hours, hours, mon, ordinary_curb, painted_with, sun, week_of, with_a_slip,
}
import ./screens { left, press, render, right, row, sign_on, state_with, wait }
import ./view
import ./week { Rule, Slot, Week, all_rules }

with Fs, Disk, FileInfo, FileControl = FakeDisk.new()

const late_saturday = """
  2 HR PAID PARKING: MON-FRI, 9AM-8PM
  2 HR PAID PARKING: SAT, 9:30AM-8PM
  """
const saturday_tip = "Tip: SAT, 9AM-9:30AM → 2 HR PAID PARKING saves 1 line. y approve  v view"
const six_days = "2 HR PAID PARKING: MON-SAT, 9AM-8PM"

const four_lines = """
  NO PARKING: MON-THU, 4PM-6PM
  NO PARKING: FRI, 4:30PM-6PM
  PAID PARKING: SAT, 9AM-NOON
  PAID PARKING: SUN, 10AM-NOON
  """

const three_late_days = """
  PERMIT ONLY: MON-THU, 9AM-6PM
  PERMIT ONLY: FRI-SUN, 9:30AM-6PM
  """

type Editor { state: view.State, size: (Int, Int) }

fn Editor.new(sign: Str, size: (Int, Int) = (100, 24)) -> Editor {
  io.save("elm.txt", sign)
  Editor { state: view.State { document: Document.open("elm.txt") }, size }
}

// Returns the screen.
fn Editor.press(edit self, keys: Str) -> Text { press(edit @state, keys, @size).text() }

// The sign on the screen, once the window is large enough for all of it.
fn Editor.sign(edit self) -> Text { sign_on(press(edit @state, "", (120, 40)).text()).trim() }

fn tip_on(screen: Str) -> Text? {
  line = try screen.lines().first_where(line => line.starts_with("Tip"))
  line.trim_end()
}

test "the tip names the hours, the rule that they'd get and both keys" {
  var editor = Editor(late_saturday, each((100, 24), (80, 18)))
  expect tip_on(editor.press("")) == saturday_tip
}

test "the count of other changes follows the rule's name" {
  var editor = Editor(three_late_days)
  expect tip_on(editor.press(""))
    == "Tip: FRI, 9AM-9:30AM → PERMIT ONLY and 2 more saves 1 line. v view"
}

test "a tip that y won't take offers only v" {
  late_weekend = "2 HR PAID PARKING: MON-FRI, 9AM-8PM\n2 HR PAID PARKING: SAT & SUN, 9:30AM-8PM"
  var editor = Editor(late_weekend, (80, 18))
  expect tip_on(editor.press(""))
    == "Tip: SAT, 9AM-9:30AM → 2 HR PAID PARKING and 1 more saves 1 line. v view"
  expect editor.press("y").contains("Press v") and editor.sign() == late_weekend
  expect sign_on(editor.press("vy")) == "2 HR PAID PARKING: DAILY, 9AM-8PM\n"
}

test "a narrow window cuts the tip off, and it keeps to one row" {
  var editor = Editor(late_saturday, (30, 24))
  expect editor.press("").lines()[22..] is [tip, help]
    and tip == "Tip: SAT, 9AM-9:30AM → 2 HR P…"
    and help.starts_with("Arrows move")
}

test "y takes the tip and saves nothing, and one u gives it back" {
  var editor = Editor(late_saturday, each((100, 24), (80, 18)))
  screen = editor.press("y")
  expect editor.sign() == six_days and tip_on(screen) is none
  expect screen.starts_with("Curb sign (unsaved changes)")
    and io.read_text("elm.txt") == late_saturday
  expect tip_on(editor.press("u")) == saturday_tip and editor.sign() == late_saturday
  _ = editor.press("ys")
  expect io.read_text("elm.txt") == "{six_days}\n"
}

test "y takes the tip, and not the suggestion that she saw last" {
  var editor = Editor(late_saturday)
  screen = editor.press("v")
  expect screen.contains("SAT, 9AM-9:30AM: FREE PARKING → 2 HR PAID PARKING")
  expect screen.contains("Suggestion 1 of 2") and editor.press("v").contains("Suggestion 2 of 2")
  expect sign_on(editor.press("\x1b")).trim() == late_saturday
  expect sign_on(editor.press("y")).trim() == six_days
}

test "the next tip follows, and each has its own undo" {
  var editor = Editor(four_lines)
  expect tip_on(editor.press(""))
    == "Tip: FRI, 4PM-4:30PM → NO PARKING saves 1 line. y approve  v view"
  expect tip_on(editor.press("y"))
    == "Tip: SAT, 9AM-10AM → FREE PARKING saves 1 line. y approve  v view"
  three_lines = editor.sign()
  expect three_lines.lines().size == 3 and tip_on(editor.press("y")) is none
  expect editor.sign() == "NO PARKING: MON-FRI, 4PM-6PM\nPAID PARKING: SAT & SUN, 10AM-NOON"
  for sign in [three_lines, four_lines] { expect sign_on(editor.press("u")).trim() == sign }
}

test "the drivers' rows show the new rules at once" {
  var editor = Editor("""
    PERMIT ONLY: MON-SAT, 10PM-6AM NEXT DAY
    PERMIT ONLY: SUN, 10PM-5:30AM NEXT DAY
    """)
  before = editor.press(left.repeat(7))
  expect tip_on(before) == "Tip: MON, 5:30AM-6AM → PERMIT ONLY saves 1 line. y approve  v view"
  expect row(before, "Paying") == "Paying Leave by MON 10PM 16h 30m PERMIT ONLY begins"

  after = editor.press("y")
  expect sign_on(after) == "PERMIT ONLY: DAILY, 10PM-6AM NEXT DAY\n"
  expect after.contains("Arriving MON 5:30AM: PERMIT ONLY")
    and after.contains("MON {"R".repeat(12)}·")
  expect row(after, "Paying") == "Paying May not park"
}

test "y does nothing without a tip, and can give an exemption back" {
  residential = "2 HR PARKING, PERMITS EXEMPT: MON-FRI, 8AM-6PM"
  var editor = Editor(residential)
  opened = editor.press("")
  expect tip_on(opened) is none and opened.starts_with("Curb sign (saved)")
  expect editor.press("y") == opened
  expect tip_on(editor.press("e"))
    == "Tip: MON, 9AM-9:30AM → 2 HR PARKING, PERMITS EXEMPT saves 1 line. y approve  v view"
  expect row(editor.press("y"), "Permit holder") == "Permit holder No need to leave"
  expect editor.sign() == residential
}

test "y keeps the block and the limit, and does nothing at the question about quitting" {
  var editor = Editor(late_saturday)
  expect row(editor.press("t {right}y"), "Selected").starts_with("Selected MON, 9AM-10AM.")
  expect editor.sign() == six_days

  loading = "15 MIN LOADING ONLY: MON, 9AM-10AM\n{six_days} (EXCEPT AS ABOVE)"
  expect tip_on(editor.press("l")) is not none and editor.sign() == loading
  expect editor.press("qy").contains("The sign isn't saved")
  expect sign_on(editor.press("\x1b")).trim() == loading
}

test "a tip that doesn't show all of its changes isn't taken until she has viewed them" {
  var editor = Editor(three_late_days, (80, 18))
  expect row(editor.press(" y"), "Nothing changed").ends_with("Press v to see them.")
  expect editor.sign() == three_late_days
  expect editor.press("vy").contains("Selected MON, 9AM-9:30AM.")
  expect editor.sign() == "PERMIT ONLY: DAILY, 9AM-6PM"
}

test "in any window, y takes the tip just if its hours and its rule's whole name are there" {
  var editor = Editor(late_saturday, (each(1, 20, 39, 40, 41, 42, 79, 80), each(1, 15, 16, 17, 18)))
  is_shown = editor.press("").contains("SAT, 9AM-9:30AM → 2 HR PAID PARKING")
  _ = editor.press("y")
  expect editor.sign() == if is_shown { six_days } else { late_saturday }
}

// Makes the change that the tip row gives, going by its words alone.
fn with_tip_taken(take week: Week, tip: Str) -> Week {
  (when, some(rest)) = tip.trim_prefix("Tip: ").cut_text(" → ") else panic("{tip} has no rule")
  name = rest.cut_text(" sa").0
  for slot, named in reading.read_sign("NO PARKING: {when}").rules {
    if named != :free {
      week.rules[slot] = reading.read_sign("{name}: AT ALL TIMES").rules[0]
    }
  }

  week
}

// Presses y in the smallest window, and returns whether that took a tip.
fn take_tip(week: Week) -> Bool {
  var state = state_with(week)
  var viewed = copy state
  tip = tip_on(press(edit state, "", (80, 18)).text())
  whole_row = tip_on(press(edit state, "", (160, 18)).text())
  _ = press(edit state, "y", (80, 18))
  taken = copy state.document.app.sign.week

  // The row offers just the keys that work.
  if whole_row is some(words) {
    expect words.cut_text(". ").1 == if taken != week { "y approve  v view" } else { "v view" }
  }

  if tip is some(words) and not words.contains(" and ") {
    _ = press(edit viewed, "vy", (80, 18))
    expect taken == with_tip_taken(week, words) and taken == viewed.document.app.sign.week
    _ = press(edit state, "u")
  }

  expect state.document.app.sign.week == week
  taken != week
}

test "y makes the change on the tip row and no other, as v and y would, on any grid" (
  strokes: List<Stroke>,
  speck: Slot,
  rule: Rule,
) {
  set_time_limit(120s)
  var week = painted_with(strokes.first_items(4))
  week.rules[speck] = rule
  _ = take_tip(week)
}

test "y makes the change on the tip row and no other, as v and y would, on ordinary curbs" {
  var taken = 0
  for seed in 0..u64(40) {
    if take_tip(with_a_slip(ordinary_curb(seed, all_rules), seed + 1000)) { taken += 1 }
  }

  expect taken >= 5
}

test "the smallest window shows any rule whole, even at the time that has the longest name" {
  to = each(all_rules)
  from: Rule = if to == :permit { :no_parking } else { :permit }
  expect take_tip(week_of([hours(to, mon, sun, 0, 24), half_hours(from, sun, sun, 47, 49)]))
}

// `is_taken` is whether it takes a tip that she has read, and `keeps_tip` whether she can still go
// by that reading if it doesn't.
table Burst        | keys: Str        | is_taken: Bool | keeps_tip: Bool {
  take_it          | "y"              | true           | true
  take_twice       | "yY"             | true           | true
  move_and_take    | "+ty"            | true           | true
  move             | "+"              | false          | true
  scroll           | "\x1b[6~"        | false          | true
  view_and_take    | "v\x1b{right}y"  | false          | false
  view_and_approve | "vyy\x1b"        | false          | false
  ask_and_take     | "qy\x1b{right}y" | false          | false
  paint_and_take   | "nyu"            | false          | false
  repaint_and_take | "nuy"            | false          | false
}

// Unless she waits, her keys are already there when the program has finished with the last ones.
data Turn { waits: Bool, resizes: Bool, burst: Burst }

test "y takes a tip just if she has waited with that tip on the screen" (turns: List<Turn>) {
  set_time_limit(120s)
  play(turns.first_items(8))
}

test "each burst of keys takes no tip but the one that she has read" {
  play([Turn { waits: each(true, false), resizes: false, burst: each(Burst.all) }])
}

fn play(turns: [Turn]) {
  // Nothing is saved yet, so q asks.
  var editor = Editor("{four_lines}\nPERMIT ONLY: MON, 9AM-9:30AM")
  _ = editor.press("f")
  var state = view.State { document: editor.state.document }, session = ui.Session.new((80, 24))
  var columns = 80, has_seen = false
  _ = render(edit session, edit state)

  for turn in turns {
    if turn.waits {
      has_seen = wait(edit session, edit state).text().contains("→ NO PARKING")
    }

    session.advance(1s)
    if turn.resizes {
      (columns, has_seen) = (if columns == 80 { 30 } else { 80 }, false)
      session.resize((columns, 24))
    }

    session.send_keys(turn.burst.keys, uses_alt: false)
    _ = render(edit session, edit state)

    // Even two of them take just the one tip.
    is_taken = has_seen and turn.burst.is_taken
    expect state.document.app.sign.line_count() == if is_taken { 3 } else { 4 }
    if is_taken { return }
    if not turn.burst.keeps_tip { has_seen = false }
  }
}
