// Runs the view with no terminal, on a clock that the test controls. Keys go in by one of three
// methods, which differ only in when the keys arrive. Use `press` unless the test is about timing.
//
// The keys of one call arrive together. So a `y` needs a call of its own to count, and so does a
// letter after Esc, which would otherwise be Alt and that letter.
import io
import extra/term_ui as ui
import extra/tui
import ./document { Document }
import ./screens { sign_on }
import ./view
import ./week { Minute, Week }

pub const left = "\x1b[D"
pub const right = "\x1b[C"
pub const up = "\x1b[A"
pub const down = "\x1b[B"
pub const home = "\x1b[H"
pub const end = "\x1b[F"
pub const page_up = "\x1b[5~"
pub const page_down = "\x1b[6~"
pub const escape = "\x1b"

// These select from the cursor's first place, which is MON 9AM.
pub const working_hours = " " + right.repeat(17) + down.repeat(4)  // MON-FRI, 9AM-6PM
pub const whole_week = "{home} {end}{down.repeat(6)}"

// Paints weekdays as paid from 9AM, but Wednesday from 8:30AM, which brings a tip.
pub const early_wednesday = "{working_hours}p{up}{up}{left.repeat(18)}p"

pub const smallest = (80, 18)
const usual = (100, 24)

// `screen` is the text of the latest frame.
pub data Window { state: view.State, session: ui.Session, screen: Text = "" }

pub fn Window.new(take document: Document, size: (Int, Int) = usual) -> Window {
  var window = Window { state: view.State { document }, session: ui.Session.new(size) }
  window.draw()
  window
}

// Opens a file, which may be missing.
pub fn Window.open(path: Path, size: (Int, Int) = usual) -> Window {
  Window(Document.open(path), size)
}

// Writes this sign to elm.txt, and opens that.
pub fn Window.on_sign(sign: Str, size: (Int, Int) = usual) -> Window {
  io.save("elm.txt", sign)
  Window.open("elm.txt", size)
}

// A new sign, whose file isn't there yet.
pub fn Window.blank(size: (Int, Int) = (80, 24)) -> Window {
  Window(Document("elm.txt", none), size)
}

// As if this grid had been opened, but it writes no file.
pub fn Window.on_grid(week: Week, size: (Int, Int) = usual) -> Window {
  Window(Document("elm.txt", week), size)
}

// She has time to read the screen, and then her keys arrive.
pub fn Window.press(edit self, keys: Str) {
  @wait()
  @type_ahead(keys)
}

// The program has nothing to do for this long, and then her keys arrive.
pub fn Window.press_after(edit self, delay: Duration, keys: Str) {
  var remaining = delay
  while @session.next_timeout() is some(timeout) and timeout < remaining {
    @session.advance(timeout)
    remaining -= timeout
    @draw()
  }

  @session.advance(remaining)
  @send(keys)
}

// The program is busy for a second, and these keys are already there when it has finished.
pub fn Window.type_ahead(edit self, keys: Str) {
  @session.advance(1s)
  @send(keys)
}

// She types nothing until she has had time to read the screen, when no timer is left running.
pub fn Window.wait(edit self) {
  while @session.next_timeout() is some(timeout) {
    @session.advance(timeout)
    @draw()
  }
}

pub fn Window.resize(edit self, size: (Int, Int)) {
  @session.resize(size)
  @draw()
}

// Takes the cursor to this minute. It skips the keys, since that could take hundreds.
pub fn Window.arrive_at(edit self, arrival: Minute) {
  edit app = @state.document.app
  while app.cursor.slot() != arrival / 30 { _ = app.apply(:move(:half_hours(1))) }
  while app.cursor.minute != arrival {
    _ = app.apply(:move(:minutes(if app.cursor.minute < arrival { 1 } else { -1 })))
  }

  @draw()
}

fn Window.send(edit self, keys: Str) {
  @session.send_keys(keys, uses_alt: false)
  @draw()
}

fn Window.draw(edit self) { @screen = @frame().text() }

pub fn Window.frame(edit self) -> tui.Frame {
  edit state = @state
  @session.render((edit provider) => with ui.View = edit provider { view.show(edit state) })
}

pub fn Window.grid(self) -> Week { @state.document.app.sign.week }

// The text of the sign that's shown, read off a copy of the window that has room for all of it.
pub fn Window.sign(self) -> Text {
  var roomy = copy self
  roomy.resize((120, 40 + 2 * @state.document.app.sign.line_count()))
  sign_on(roomy.screen)
}

pub fn Window.top_row(self) -> Str { @screen.cut('\n').0.trim() }

pub fn Window.bottom_row(self) -> Str { (@screen.lines().last() else panic("it has a row")).trim() }

pub fn Window.is_asking(self) -> Bool { @screen.contains("The sign isn't saved") }

pub fn Window.has_quit(self) -> Bool { @session.has_quit() }

// The screen of a new sign, after one `press`.
pub fn screen_after(keys: Str) -> Text {
  var window = Window.blank()
  window.press(keys)
  window.screen
}
