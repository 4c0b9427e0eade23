// Draws the whole screen for a test, and reads its words as a person would. None of the reading
// uses the program's own names or arithmetic.
import extra/term_ui as ui
import extra/tui
import ./document { Document }
import ./view
import ./week { Minute, Week }

pub const left = "\x1b[D"
pub const right = "\x1b[C"
pub const up = "\x1b[A"
pub const down = "\x1b[B"
pub const home = "\x1b[H"
pub const end = "\x1b[F"

pub fn state_with(week: Week) -> view.State { view.State { document: Document("sign.txt", week) } }

// She waits for the screen before each `y`, as she has to, and after Esc, which would otherwise
// read as Alt.
pub fn press(edit state: view.State, keys: Str, size: (Int, Int) = (80, 24)) -> tui.Frame {
  var session = ui.Session.new(size)

  // A new session has a new clock.
  state = view.State { document: state.document, is_confirming_quit: state.is_confirming_quit }
  var burst = ""
  for key in keys.chars {
    if key == 'y' or (burst.ends_with("\x1b") and key != '[') {
      session.send_keys(replace(edit burst, ""), uses_alt: false)
      _ = wait(edit session, edit state)
      session.advance(1s)
    }

    burst.push_char(key)
  }

  session.send_keys(burst, uses_alt: false)
  render(edit session, edit state)
}

pub fn render(edit session: ui.Session, edit state: view.State) -> tui.Frame {
  session.render((edit provider) => with ui.View = edit provider { view.show(edit state) })
}

// She types nothing until the program has drawn the screen, and has nothing left to do.
pub fn wait(edit session: ui.Session, edit state: view.State) -> tui.Frame {
  loop {
    frame = render(edit session, edit state)
    session.advance(session.next_timeout() else return frame)
  }
}

// Takes the cursor to this minute, and returns the screen.
pub fn screen_at(edit state: view.State, arrival: Minute, size: (Int, Int) = (80, 24)) -> Text {
  edit app = state.document.app
  while app.cursor.slot() != arrival / 30 { app.apply(:move(:half_hours(1))) }
  while app.cursor.minute != arrival {
    app.apply(:move(:minutes(if app.cursor.minute < arrival { 1 } else { -1 })))
  }

  press(edit state, "", size).text()
}

// Returns the row that begins with these words, with single spaces.
pub fn row(screen: Str, start: Str) -> Text {
  line =
    screen.lines().first_where(line => line.starts_with(start)) else panic("no {start} in {screen}")
  line.words().list().join(" ")
}

pub fn day_named(name: Str) -> Int {
  ["MON", "TUE", "WED", "THU", "FRI", "SAT", "SUN"].find(name) else panic("{name} isn't a day")
}

// Minutes since the start of the day that's named.
pub fn time_named(time: Str) -> Int {
  if time == "NOON" { return 12 * 60 }
  if time == "MIDNIGHT" { return 24 * 60 }

  (dial, half) = (time.first_bytes(time.size - 2), time.last_bytes(2))
  (digits, after_colon) = dial.cut(':')
  minutes = after_colon else "00"
  (some(hour), some(minute)) = (digits.to_int(), minutes.to_int()) else panic("{time} isn't a time")
  expect 1 <= hour <= 12 and 0 <= minute < 60 and minutes.size == 2 and half is "AM" | "PM"
  (hour % 12 + if half == "PM" { 12 } else { 0 }) * 60 + minute
}

// Reads a time such as "MON 3:59PM" as minutes since the start of the week.
pub fn minute_named(when: Str) -> Int {
  (day, some(time)) = when.cut(' ') else panic("{when} has no time")
  day_named(day) * 1440 + time_named(time)
}

// The text of the sign that's on the screen.
pub fn sign_on(screen: Str) -> Text {
  var sign = ""
  for line in screen.lines() {
    for letter in "NLPpWwR·".chars {
      if line.strip_prefix(" {letter}  ") is some(words) { sign.add("{words.trim()}\n") }
    }
  }

  sign
}
