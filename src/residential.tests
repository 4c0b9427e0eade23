// An officer makes the signs of residential streets, in the smallest window.
import io
import system { FakeDisk }
import ./screens { minute_named, row }
import ./window { Window, down, escape, left, right, smallest, whole_week }

with Fs, Disk, FileInfo, FileControl = FakeDisk.new()

const everyone: List<Text> = ["Not paying", "Paying", "Permit holder", "Delivery"]
const the_others: List<Text> = ["Not paying", "Paying", "Delivery"]

fn expect_rows(screen: Str, drivers: [Text], told: Str) {
  for driver in drivers { expect row(screen, driver) == "{driver} {told}" }
}

test "w needs a limit, and keeps the block until there is one" {
  var window = Window.on_sign("", smallest)
  window.press("{left}{left} {right.repeat(19)}{down.repeat(4)}w")
  expect window.screen.contains("needs no sign") and window.screen.contains("choose a limit")
  window.press("tttt")
  expect window.screen.contains("Selected MON-FRI, 8AM-6PM.")
  window.press("w")
  expect window.screen.contains("FRI {"·".repeat(16)}W2h{"W".repeat(17)}{"·".repeat(12)}")
  expect window.sign() == "2 HR PARKING: MON-FRI, 8AM-6PM\n"
}

test "w paints each limit, and f paints free time whatever the limit" {
  presses = each(1..=6)
  limit = ["15 MIN", "30 MIN", "1 HR", "2 HR", "3 HR", "4 HR"][presses - 1]
  var window = Window.on_sign("", smallest)
  window.press("{"t".repeat(presses)}{each("w", "W")}")
  expect window.screen.contains(" t  Time limit: {limit}")
  expect window.sign() == "{limit} PARKING: MON, 9AM-9:30AM\n"
  window.press("f")
  expect window.screen.contains("needs no sign")
}

test "all four drivers are held to the limit" {
  (arrival, told) = each(
    ("MON 9AM", "Leave by MON 11AM 2h 2 HR limit is up"),
    ("MON 3:59PM", "Leave by MON 5:59PM 2h 2 HR limit is up"),
    ("MON 4PM", "Leave by TUE 10AM 18h 2 HR limit is up"),
    ("FRI 4PM", "Leave by MON 10AM 2d 18h 2 HR limit is up"),
  )

  var window = Window.on_sign("2 HR PARKING: MON-FRI, 8AM-6PM", smallest)
  window.arrive_at(minute_named(arrival))
  expect_rows(window.screen, everyone, told)
}

test "a limit runs on where an exemption ends, but for a permit holder it starts there" {
  evening = "2 HR PARKING, PERMITS EXEMPT: SUN, 6PM-MIDNIGHT"
  var window = Window.on_sign("2 HR PARKING: MON, 12AM-6AM\n{evening}", smallest)
  window.arrive_at(minute_named("SUN 11PM"))
  expect_rows(window.screen, the_others, "Leave by MON 1AM 2h 2 HR limit is up")
  expect_rows(window.screen, ["Permit holder"], "Leave by MON 2AM 3h 2 HR limit is up")

  window = Window.on_sign("1 HR PAID PARKING: MON, 12AM-6AM\n{evening}", smallest)
  window.arrive_at(minute_named("SUN 11PM"))
  expect_rows(window.screen, ["Paying"], "Leave by MON 1AM 2h 1 HR limit is up")
  expect_rows(
    window.screen,
    ["Not paying", "Permit holder", "Delivery"],
    "Leave by SUN MIDNIGHT 1h 1 HR PAID PARKING begins",
  )
}

test "an exemption from paying is for permit holders alone, and only where it's posted" {
  exempt_on_weekdays = """
    1 HR PAID PARKING: SAT, 9AM-6PM
    1 HR PAID PARKING, PERMITS EXEMPT: MON-FRI, 9AM-6PM
    """
  var window = Window.on_sign(exempt_on_weekdays, smallest)
  window.press("s")
  expect io.read_text("elm.txt") == "{exempt_on_weekdays}\n"

  window.arrive_at(minute_named("FRI 10AM"))
  expect_rows(window.screen, ["Not paying", "Delivery"], "May not park")
  expect_rows(window.screen, ["Paying"], "Leave by FRI 11AM 1h 1 HR limit is up")
  expect_rows(window.screen, ["Permit holder"], "Leave by SAT 9AM 23h 1 HR PAID PARKING begins")
  window.arrive_at(minute_named("MON 8AM"))
  expect_rows(window.screen, ["Not paying"], "Leave by MON 9AM 1h 1 HR PAID PARKING begins")

  window.press("{whole_week}e")
  expect window.sign() == "1 HR PAID PARKING, PERMITS EXEMPT: MON-SAT, 9AM-6PM\n"
  expect_rows(window.screen, ["Permit holder"], "No need to leave")
}

test "limits and exemptions are saved strictest first, however they were typed" {
  sign = """
    PERMIT ONLY: SAT, 8AM-6PM
    4 HR PAID PARKING, PERMITS EXEMPT: FRI, 8AM-6PM
    PAID PARKING: THU, 8AM-6PM
    1 HR PARKING, PERMITS EXEMPT: WED, 8AM-6PM
    2 HR PARKING: TUE, 8AM-6PM
    2 HR PARKING, PERMITS EXEMPT: MON, 8AM-6PM
    """
  var window = Window.on_sign(sign.lines().reversed().join("\n").lower_ascii(), smallest)
  window.press("s")
  expect io.read_text("elm.txt") == "{sign}\n"
}

test "a street joins a permit zone without being repainted, and one u or e takes that back" {
  cleaning = "NO PARKING: TUE, 9AM-11AM"
  before = "{cleaning}\n2 HR PARKING: MON-FRI, 8AM-6PM (EXCEPT AS ABOVE)\n"
  var window = Window.on_sign(before, smallest)
  window.press("{whole_week}es")
  expect not window.screen.contains("Selected")
  expect io.read_text("elm.txt")
    == "{cleaning}\n2 HR PARKING, PERMITS EXEMPT: MON-FRI, 8AM-6PM (EXCEPT AS ABOVE)\n"

  window.arrive_at(minute_named("MON 9AM"))
  expect window.screen.contains("Arriving MON 9AM: 2 HR PARKING, PERMITS EXEMPT")
  expect_rows(window.screen, ["Permit holder"], "Leave by TUE 9AM 1d NO PARKING begins")
  expect_rows(window.screen, the_others, "Leave by MON 11AM 2h 2 HR limit is up")

  window.press(each("u", "{whole_week}e"))
  expect window.sign() == before
}

test "a half hour that loses its exemption is offered it back" {
  residential = "2 HR PARKING, PERMITS EXEMPT: MON-FRI, 8AM-6PM"
  with_a_gap = "2 HR PARKING: MON, 9AM-9:30AM\n{residential} (EXCEPT AS ABOVE)\n"
  var window = Window.on_sign(residential, smallest)
  window.press("e")
  expect window.screen.contains("Tip:") and window.sign() == with_a_gap
  window.press("v")
  expect window.screen.contains("MON, 9AM-9:30AM: 2 HR PARKING → 2 HR PARKING, PERMITS EXEMPT")
  window.press("e{escape}")
  expect window.sign() == with_a_gap
  for key in ["v", "y"] { window.press(key) }
  expect window.sign() == "{residential}\n"

  // Painting over it drops the exemption too.
  window.press("ttttw")
  expect window.sign() == with_a_gap

  window.press("ne")
  expect window.screen.contains("only paid and time-limited hours can exempt permits")
  expect window.sign().starts_with("NO PARKING: MON, 9AM-9:30AM")
  window.press("u")
  expect not window.screen.contains("Nothing changed") and window.sign() == with_a_gap
}

test "e keeps a block that has nothing to exempt" {
  sign = "LOADING ONLY: MON, 9AM-10AM\nPERMIT ONLY: MON, 10AM-11AM\n"
  var window = Window.on_sign(sign, smallest)
  window.press(" {right.repeat(5)}e")
  expect window.screen.contains("Nothing changed") and window.sign() == sign
  window.press(right)
  expect window.screen.contains("Selected MON, 9AM-12:30PM.")
}

test "the smallest window has the whole legend, and tells the rules apart by their letters" {
  sign = """
    PAID PARKING: TUE, 12AM-2AM
    PAID PARKING, PERMITS EXEMPT: TUE, 2AM-4AM
    2 HR PARKING: TUE, 4AM-6AM
    2 HR PARKING, PERMITS EXEMPT: TUE, 6AM-8AM
    """
  var window = Window.on_sign(sign, smallest)
  window.press("ttn")
  screen = window.screen
  expect screen.contains("TUE PPPPppppW2hWw2hw·") and screen.contains("Tip:")
  expect_rows(screen, everyone, "May not park")
  legend = [
    " n  No parking      N",
    " l  Loading         L",
    " p  Paid            P",
    " w  Time-limited    W",
    " r  Resident permit R",
    " f  Free            ·",
    " e  Permits exempt  p w",
    " t  Time limit: 30 MIN",
  ]

  for index, entry in legend { expect screen.lines()[1 + index].trim_end().ends_with(entry) }
}
