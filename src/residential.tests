// An officer makes the signs of residential streets, in the smallest window.
import io
import system { FakeDisk }
import ./document { Document }
import ./screens { down, end, home, left, press, right, row, sign_on }
import ./view

with Fs, Disk, FileInfo, FileControl = FakeDisk.new()

const everyone: List<Text> = ["Not paying", "Paying", "Permit holder", "Delivery"]
const the_others: List<Text> = ["Not paying", "Paying", "Delivery"]

const whole_week = "{home} {end}{down.repeat(6)}"

type Editor { state: view.State }

fn Editor.new(sign: Str) -> Editor {
  io.save("elm.txt", sign)
  Editor { state: view.State { document: Document.open("elm.txt") } }
}

// Returns the screen.
fn Editor.press(edit self, keys: Str) -> Text { press(edit @state, keys, (80, 18)).text() }

// The sign on the screen, once the window is large enough for all of it.
fn Editor.sign(edit self) -> Text { sign_on(press(edit @state, "", (120, 40)).text()).trim() }

// Takes the cursor to a time such as "MON 3:59PM", and returns the screen.
fn Editor.arrive(edit self, when: Str) -> Text {
  (day, some(time)) = when.cut(' ') else panic("{when} has no time")
  minute = screens.day_named(day) * 1440 + screens.time_named(time)
  screens.screen_at(edit @state, minute, (80, 18))
}

fn expect_rows(screen: Str, drivers: [Text], told: Str) {
  for driver in drivers { expect row(screen, driver) == "{driver} {told}" }
}

test "w needs a limit, and keeps the block until there is one" {
  var editor = Editor("")
  screen = editor.press("{left}{left} {right.repeat(19)}{down.repeat(4)}w")
  expect screen.contains("needs no sign") and screen.contains("choose a limit")
  expect editor.press("tttt").contains("Selected MON-FRI, 8AM-6PM.")
  expect editor.press("w").contains("FRI {"·".repeat(16)}W2h{"W".repeat(17)}{"·".repeat(12)}")
  expect editor.sign() == "2 HR PARKING: MON-FRI, 8AM-6PM"
}

test "w paints each limit, and f still paints free time" {
  presses = each(1..=6)
  limit = ["15 MIN", "30 MIN", "1 HR", "2 HR", "3 HR", "4 HR"][presses - 1]
  var editor = Editor("")
  expect editor.press("{"t".repeat(presses)}{each("w", "W")}").contains(" t  Time limit: {limit}")
  expect editor.sign() == "{limit} PARKING: MON, 9AM-9:30AM"
  expect editor.press("f").contains("needs no sign")
}

test "all four drivers are held to the limit" {
  (arrival, told) = each(
    ("MON 9AM", "Leave by MON 11AM 2h 2 HR limit is up"),
    ("MON 3:59PM", "Leave by MON 5:59PM 2h 2 HR limit is up"),
    ("MON 4PM", "Leave by TUE 10AM 18h 2 HR limit is up"),
    ("FRI 4PM", "Leave by MON 10AM 2d 18h 2 HR limit is up"),
  )

  var editor = Editor("2 HR PARKING: MON-FRI, 8AM-6PM")
  expect_rows(editor.arrive(arrival), everyone, told)
}

test "a limit runs on where an exemption ends, but for a permit holder it starts there" {
  evening = "2 HR PARKING, PERMITS EXEMPT: SUN, 6PM-MIDNIGHT"
  var editor = Editor("2 HR PARKING: MON, 12AM-6AM\n{evening}")
  screen = editor.arrive("SUN 11PM")
  expect_rows(screen, the_others, "Leave by MON 1AM 2h 2 HR limit is up")
  expect_rows(screen, ["Permit holder"], "Leave by MON 2AM 3h 2 HR limit is up")

  editor = Editor("1 HR PAID PARKING: MON, 12AM-6AM\n{evening}")
  paid = editor.arrive("SUN 11PM")
  expect_rows(paid, ["Paying"], "Leave by MON 1AM 2h 1 HR limit is up")
  expect_rows(
    paid,
    ["Not paying", "Permit holder", "Delivery"],
    "Leave by SUN MIDNIGHT 1h 1 HR PAID PARKING begins",
  )
}

const exempt_on_weekdays = """
  1 HR PAID PARKING: SAT, 9AM-6PM
  1 HR PAID PARKING, PERMITS EXEMPT: MON-FRI, 9AM-6PM
  """

test "an exemption from paying is for permit holders alone, and only where it's posted" {
  var editor = Editor(exempt_on_weekdays)
  _ = editor.press("s")
  expect io.read_text("elm.txt") == "{exempt_on_weekdays}\n"

  screen = editor.arrive("FRI 10AM")
  expect_rows(screen, ["Not paying", "Delivery"], "May not park")
  expect_rows(screen, ["Paying"], "Leave by FRI 11AM 1h 1 HR limit is up")
  expect_rows(screen, ["Permit holder"], "Leave by SAT 9AM 23h 1 HR PAID PARKING begins")
  expect_rows(
    editor.arrive("MON 8AM"),
    ["Not paying"],
    "Leave by MON 9AM 1h 1 HR PAID PARKING begins",
  )

  exempted = editor.press("{whole_week}e")
  expect editor.sign() == "1 HR PAID PARKING, PERMITS EXEMPT: MON-SAT, 9AM-6PM"
  expect_rows(exempted, ["Permit holder"], "No need to leave")
}

test "the new rules are saved strictest first, however they were typed" {
  sign = """
    PERMIT ONLY: SAT, 8AM-6PM
    4 HR PAID PARKING, PERMITS EXEMPT: FRI, 8AM-6PM
    PAID PARKING: THU, 8AM-6PM
    1 HR PARKING, PERMITS EXEMPT: WED, 8AM-6PM
    2 HR PARKING: TUE, 8AM-6PM
    2 HR PARKING, PERMITS EXEMPT: MON, 8AM-6PM
    """
  var editor = Editor(sign.lines().reversed().join("\n").lower_ascii())
  _ = editor.press("s")
  expect io.read_text("elm.txt") == "{sign}\n"
}

test "a street joins a permit zone without being repainted, and one u or e takes that back" {
  cleaning = "NO PARKING: TUE, 9AM-11AM"
  before = "{cleaning}\n2 HR PARKING: MON-FRI, 8AM-6PM (EXCEPT AS ABOVE)"
  var editor = Editor(before)
  expect not editor.press("{whole_week}es").contains("Selected")
  expect io.read_text("elm.txt")
    == "{cleaning}\n2 HR PARKING, PERMITS EXEMPT: MON-FRI, 8AM-6PM (EXCEPT AS ABOVE)\n"

  screen = editor.arrive("MON 9AM")
  expect screen.contains("Arriving MON 9AM: 2 HR PARKING, PERMITS EXEMPT")
  expect_rows(screen, ["Permit holder"], "Leave by TUE 9AM 1d NO PARKING begins")
  expect_rows(screen, the_others, "Leave by MON 11AM 2h 2 HR limit is up")

  _ = editor.press(each("u", "{whole_week}e"))
  expect editor.sign() == before
}

const residential = "2 HR PARKING, PERMITS EXEMPT: MON-FRI, 8AM-6PM"
const with_a_gap = "2 HR PARKING: MON, 9AM-9:30AM\n{residential} (EXCEPT AS ABOVE)"

test "a half hour that loses its exemption is offered it back" {
  var editor = Editor(residential)
  expect editor.press("e").contains("Tip:") and editor.sign() == with_a_gap
  expect editor.press("v").contains("MON, 9AM-9:30AM: 2 HR PARKING → 2 HR PARKING, PERMITS EXEMPT")

  for (keys, sign) in [("e\x1b", with_a_gap), ("vy", residential), ("ttttw", with_a_gap)] {
    _ = editor.press(keys)
    expect editor.sign() == sign
  }

  expect editor.press("ne").contains("only paid and time-limited hours can exempt permits")
  expect editor.sign().starts_with("NO PARKING: MON, 9AM-9:30AM")
  expect not editor.press("u").contains("Nothing changed") and editor.sign() == with_a_gap
}

test "e keeps a block that has nothing to exempt" {
  sign = "LOADING ONLY: MON, 9AM-10AM\nPERMIT ONLY: MON, 10AM-11AM"
  var editor = Editor(sign)
  expect editor.press(" {right.repeat(5)}e").contains("Nothing changed") and editor.sign() == sign
  expect editor.press(right).contains("Selected MON, 9AM-12:30PM.")
}

test "the smallest window has the whole legend, and tells the rules apart by their letters" {
  var editor = Editor("""
    PAID PARKING: TUE, 12AM-2AM
    PAID PARKING, PERMITS EXEMPT: TUE, 2AM-4AM
    2 HR PARKING: TUE, 4AM-6AM
    2 HR PARKING, PERMITS EXEMPT: TUE, 6AM-8AM
    """)
  screen = editor.press("ttn")
  expect screen.contains("TUE PPPPppppW2hWw2hw·") and screen.contains("Tip:")
  expect_rows(screen, everyone, "May not park")
  legend = [
    " n  No parking      N",
    " l  Loading         L",
    " p  Paid            P",
    " w  Time-limited    W",
    " r  Resident permit R",
    " f  Free            ·",
    " e  Permits exempt  p w",
    " t  Time limit: 30 MIN",
  ]

  for index, entry in legend { expect screen.lines()[1 + index].trim_end().ends_with(entry) }
}
