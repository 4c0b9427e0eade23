// An officer makes the signs of residential streets, in the smallest window.
import io
import system { FakeDisk }
import ./document { Document }
import ./screens { down, left, press, right, row, sign_on }
import ./view

with Fs, Disk, FileInfo, FileControl = FakeDisk.new()

const everyone: List<Text> = ["Not paying", "Paying", "Permit holder", "Delivery"]

type Editor { state: view.State }

fn Editor.new(sign: Str) -> Editor {
  io.save("elm.txt", sign)
  Editor { state: view.State { document: Document.open("elm.txt") } }
}

// Returns the screen.
fn Editor.press(edit self, keys: Str) -> Text { press(edit @state, keys, (80, 18)).text() }

// The sign on the screen, once the window is large enough for all of it.
fn Editor.sign(edit self) -> Text { sign_on(press(edit @state, "", (120, 40)).text()).trim() }

// Takes the cursor to a time such as "MON 3:59PM", and returns the screen.
fn Editor.arrive(edit self, when: Str) -> Text {
  (day, some(time)) = when.cut(' ') else panic("{when} has no time")
  minute = screens.day_named(day) * 1440 + screens.time_named(time)
  edit app = @state.document.app
  while app.cursor.minute != minute { app.apply(:move(:minutes(1))) }
  @press("")
}

fn expect_rows(screen: Str, drivers: [Text], told: Str) {
  for driver in drivers { expect row(screen, driver) == "{driver} {told}" }
}

test "w needs a limit, and keeps the block until there is one" {
  var editor = Editor("")
  screen = editor.press("{left}{left} {right.repeat(19)}{down.repeat(4)}w")
  expect screen.contains("needs no sign") and screen.contains("choose a limit")
  expect editor.press("tttt").contains("Selected MON-FRI, 8AM-6PM.")
  expect editor.press("w").contains("FRI {"·".repeat(16)}W2h{"W".repeat(17)}{"·".repeat(12)}")
  expect editor.sign() == "2 HR PARKING: MON-FRI, 8AM-6PM"
}

test "w paints each limit, and f still paints free time" {
  presses = each(1..=6)
  limit = ["15 MIN", "30 MIN", "1 HR", "2 HR", "3 HR", "4 HR"][presses - 1]
  var editor = Editor("")
  expect editor.press("{"t".repeat(presses)}{each("w", "W")}").contains(" t  Time limit: {limit}")
  expect editor.sign() == "{limit} PARKING: MON, 9AM-9:30AM"
  expect editor.press("f").contains("needs no sign")
}

test "all four drivers are held to the limit" {
  (arrival, told) = each(
    ("MON 9AM", "Leave by MON 11AM 2h 2 HR limit is up"),
    ("MON 3:59PM", "Leave by MON 5:59PM 2h 2 HR limit is up"),
    ("MON 4PM", "Leave by TUE 10AM 18h 2 HR limit is up"),
    ("FRI 4PM", "Leave by MON 10AM 2d 18h 2 HR limit is up"),
  )

  var editor = Editor("2 HR PARKING: MON-FRI, 8AM-6PM")
  expect_rows(editor.arrive(arrival), everyone, told)
}
