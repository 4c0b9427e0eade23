import system { FakeDisk }
import ./samples { Stroke, high_street_sign, painted_with }
import ./screens { everyone, expect_rows, row }
import ./window { Window, left, screen_after, smallest }

with Fs, Disk, FileInfo, FileControl = FakeDisk.new()

test "each cell of the grid shows its own half hour" (strokes: List<Stroke>) {
  week = painted_with(strokes.first_items(3))
  screen = Window.on_grid(week, (80, 24)).screen
  for day, name in ["MON", "TUE", "WED", "THU", "FRI", "SAT", "SUN"] {
    for time, cell in row(screen, name).char_list()[4..4 + 48] {
      rule = week.rules[day * 48 + time]
      letter = match rule {
        :no_parking => 'N'
        :loading(_) => 'L'
        :permit => 'R'
        :paid(_, :not_exempt) => 'P'
        :paid(_, :exempt) => 'p'
        :time_limited(_, :not_exempt) => 'W'
        :time_limited(_, :exempt) => 'w'
        :free => '·'
      }

      is_limit = rule.limit() != :unlimited and (cell.is_digit() or cell is 'h' | 'm')
      expect cell == letter or is_limit
    }
  }
}

test "the pointer on the hours never leaves half of a label" {
  expect screen_after("").contains("12am  3am   6am   ▼     noon")
  expect screen_after(left).contains("12am  3am   6am  ▼9am   noon")
}

test "a half hour is two columns wide once there's room for that and the legend" {
  (columns, monday) =
    each((125, "MON RRRRRRRRRRRR··L30mP2h"), (126, "MON RRRRRRRRRRRRRRRRRRRRRRRR····L30mLLLLP2h"))

  screen = Window.on_sign(high_street_sign, (columns, 24)).screen
  expect row(screen, "MON").starts_with(monday)
  expect screen.contains(" n  No parking      N") and screen.contains(" t  Time limit: NO LIMIT")
}

test "a wide window has wider cells" {
  expect Window.blank((130, 30)).screen.contains("WED {"·".repeat(96)}")
}

test "the smallest window has the whole legend, and tells the rules apart by their letters" {
  sign = """
    PAID PARKING: TUE, 12AM-2AM
    PAID PARKING, PERMITS EXEMPT: TUE, 2AM-4AM
    2 HR PARKING: TUE, 4AM-6AM
    2 HR PARKING, PERMITS EXEMPT: TUE, 6AM-8AM
    """
  var window = Window.on_sign(sign, smallest)
  window.press("ttn")
  screen = window.screen
  expect screen.contains("TUE PPPPppppW2hWw2hw·") and screen.contains("Tip:")
  expect_rows(screen, everyone, "May not park")
  legend = [
    " n  No parking      N",
    " l  Loading         L",
    " p  Paid            P",
    " w  Time-limited    W",
    " r  Resident permit R",
    " f  Free            ·",
    " e  Permits exempt  p w",
    " t  Time limit: 30 MIN",
  ]

  for index, entry in legend { expect screen.lines()[1 + index].trim_end().ends_with(entry) }
}
