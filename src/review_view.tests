// These go by the screen alone: what she reads there has to be what `y` then does.
import system { FakeDisk }
import ./reading
import ./samples {
  Stroke, half_hours, hours, mon, noise, ordinary_curb, painted_with, sat, sun, week_of,
  with_a_slip,
}
import ./screens { row, sign_on }
import ./week { Rule, Slot, Week, all_rules }
import ./window { Window, smallest }

with Fs, Disk = FakeDisk.new()

fn rule_named(heading: Str) -> Rule { reading.read_sign("{heading}: AT ALL TIMES").rules[0] }

// Makes the changes that the screen lists, such as "WED, 9AM-10AM: PERMIT ONLY → NO PARKING".
fn with_listed_changes(take week: Week, screen: Str) -> Week {
  // A change that's too wide goes on in the next row.
  for line in screen.lines()
      .map(line => line.trim_end())
      .join("\n")
      .replace("\n    →", " →")
      .lines() {
    (left, some(to)) = line.cut_text(" → ") else continue
    (when, some(from)) = left.cut_text(": ") else panic("{line} has no time")
    for slot, named in reading.read_sign("NO PARKING: {when}").rules {
      if named == :free { continue }
      expect week.rules[slot] == rule_named(from) and from != to.trim()
      week.rules[slot] = rule_named(to.trim())
    }
  }

  week
}

// Views and approves the first few suggestions, each from the same grid, and returns how many.
fn approve_each(week: Week, at_most: Int = 3) -> Int {
  start = Window.on_grid(week, smallest)
  count = min(start.state.document.app.suggestions.size, at_most)
  for index in 0..count {
    var window = copy start
    window.press("v".repeat(index + 1))
    (screen, offered) = (copy window.screen, window.sign())
    expect window.grid() == week

    window.press("y")
    approved = window.state.document.app.sign
    expect with_listed_changes(week, screen) == approved.week and offered == approved.text

    saved = start.state.document.app.sign.text.lines().size - approved.text.lines().size
    expect saved > 0 and row(screen, "Suggestion").contains(": saves {saved} line")

    window.press("u")
    expect window.grid() == week
  }

  count
}

test "approving makes the changes on the screen and no others, on any grid" (
  strokes: List<Stroke>,
  speck: Slot,
  rule: Rule,
) {
  set_time_limit(120s)
  var week = painted_with(strokes.first_items(4))
  week.rules[speck] = rule
  _ = approve_each(week)
}

test "approving makes the changes on the screen and no others, on ordinary curbs" {
  set_time_limit(120s)
  rules = each(samples.downtown_rules, all_rules)
  var approved = 0
  for seed in 0..u64(20) {
    approved += approve_each(with_a_slip(ordinary_curb(seed, rules), seed + 1000))
  }

  expect approved >= 15
}

test "the changes are all on the screen, however long the sign or their words" {
  loading = Rule.loading(:quarter_hour)
  specks = half_hours(:loading(:half_hour), mon, sat, 21, 22)
  week = each(
    week_of([hours(loading, mon, sun, 0, 24), specks]),
    week_of([hours(loading, mon, sun, 0, 24), half_hours(:loading(:half_hour), sun, sun, 47, 49)]),
    noise(1, all_rules[..3]),
  )

  expect approve_each(week, at_most: 1) == 1
}

test "six changes are all on the screen, above a sign that has no room" {
  var blocks: List<samples.Block> = [half_hours(:permit, mon, sat, 40, 41)]
  for index, rule in all_rules[..6] { blocks.push(hours(rule, sun, sun, index * 3, index * 3 + 3)) }

  var window = Window.on_grid(week_of(blocks), smallest)
  window.press("v")
  expect window.screen.count(" → ") == 6
  expect approve_each(week_of(blocks)) == 1
}

test "the widest changes are all on the screen, with the grid if there's room for it" {
  days = each(1..=6)
  week = week_of([
    hours(:paid(:quarter_hour, :exempt), mon, sun, 0, 24),
    half_hours(:paid(:half_hour, :exempt), mon, days - 1, 47, 48),
  ])

  for rows in [18, 24] {
    var window = Window.on_grid(week, (80, rows))
    window.press("v")
    screen = window.screen
    expect screen.count("→ 15 MIN PAID PARKING, PERMITS EXEMPT") == days
    expect screen.contains("y approve") and sign_on(screen).ends_with("EXEMPT: AT ALL TIMES\n")
    expect screen.contains("12am") == (days <= 3 or rows == 24)
  }

  expect approve_each(week, at_most: 1) == 1
}

test "a change of any rule is shown whole, even at the time that has the longest name" {
  (from, to) = (each(all_rules), each(Rule.free, :paid(:quarter_hour, :exempt)))
  if from == to or from == :free { return }  // This much free time costs no line.
  week = week_of([hours(to, mon, sun, 0, 24), half_hours(from, sun, sun, 47, 49)])
  expect approve_each(week, at_most: 1) == 1
}
