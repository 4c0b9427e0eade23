// These go by the screen alone: what she reads there has to be what `y` then does.
import system { FakeDisk }
import ./reading
import ./samples {
  Stroke, half_hours, hours, mon, noise, ordinary_curb, painted_with, sat, sun, week_of,
  with_a_slip,
}
import ./screens { press, row, sign_on, state_with }
import ./week { Rule, Slot, Week, all_rules }

with Fs, Disk = FakeDisk.new()

const smallest_window = (80, 18)

fn rule_named(heading: Str) -> Rule { reading.read_sign("{heading}: AT ALL TIMES").rules[0] }

// Makes the changes that the screen lists, such as "WED, 9AM-10AM: PERMIT ONLY → NO PARKING".
fn with_listed_changes(take week: Week, screen: Str) -> Week {
  for line in screen.lines() {
    (left, some(to)) = line.cut_text(" → ") else continue
    (when, some(from)) = left.cut_text(": ") else panic("{line} has no time")
    for slot, named in reading.read_sign("NO PARKING: {when}").rules {
      if named == :free { continue }
      expect week.rules[slot] == rule_named(from) and from != to.trim()
      week.rules[slot] = rule_named(to.trim())
    }
  }

  week
}

// Views and approves the first few suggestions, each from the same grid, and returns how many.
fn approve_each(week: Week, at_most: Int = 3) -> Int {
  start = state_with(week)
  count = min(start.document.app.suggestions.size, at_most)
  for index in 0..count {
    var state = copy start
    screen = press(edit state, "v".repeat(index + 1), smallest_window).text()
    roomy = press(edit state, "", (120, 18 + 2 * start.document.app.sign.line_count()))
    expect state.document.app.sign.week == week

    _ = press(edit state, "y", smallest_window)
    approved = state.document.app.sign
    expect with_listed_changes(week, screen) == approved.week
    expect sign_on(roomy.text()) == approved.text

    saved = start.document.app.sign.text.lines().size - approved.text.lines().size
    expect saved > 0 and row(screen, "Suggestion").contains(": saves {saved} line")

    _ = press(edit state, "u")
    expect state.document.app.sign.week == week
  }

  count
}

test "approving makes the changes on the screen and no others, on any grid" (
  strokes: List<Stroke>,
  speck: Slot,
  rule: Rule,
) {
  set_time_limit(120s)
  var week = painted_with(strokes.first_items(4))
  week.rules[speck] = rule
  _ = approve_each(week)
}

test "approving makes the changes on the screen and no others, on ordinary curbs" {
  var approved = 0
  for seed in 0..u64(20) {
    approved += approve_each(with_a_slip(ordinary_curb(seed), seed + 1000))
  }

  expect approved >= 15
}

test "the changes are all on the screen, however long the sign or their words" {
  loading = Rule.loading(:quarter_hour)
  specks = half_hours(:loading(:half_hour), mon, sat, 21, 22)
  week = each(
    week_of([hours(loading, mon, sun, 0, 24), specks]),
    week_of([hours(loading, mon, sun, 0, 24), half_hours(:loading(:half_hour), sun, sun, 47, 49)]),
    noise(1, all_rules[..3]),
  )

  expect approve_each(week, at_most: 1) == 1
}

test "six changes are all on the screen, above a sign that has no room" {
  var blocks: List<samples.Block> = [half_hours(:permit, mon, sat, 40, 41)]
  for index, rule in all_rules[..6] { blocks.push(hours(rule, sun, sun, index * 3, index * 3 + 3)) }

  var state = state_with(week_of(blocks))
  expect press(edit state, "v", smallest_window).text().count(" → ") == 6
  expect approve_each(week_of(blocks)) == 1
}
