// Tells a key that was typed with a suggestion or a warning on the screen from one that was typed
// ahead.
//
// The keys that are waiting are handled at one moment, along with any timer that's due, and then a
// frame is drawn. So if a timer goes off at a moment that has no key, there was none left waiting,
// and every later key was typed after the frame.
import extra/term_ui as ui

const pause = 1ms

pub type Sighting = waiting(since: Duration) | seen(at: Duration)

pub const unseen = Sighting.waiting(0s)

// Call this in every pass of the view, with a name of its own.
pub fn Sighting.watch(edit self, name: Str, is_on_screen: Bool) {
  match self {
    :waiting(since) => if is_on_screen and ui.after("{name} after {since.micros()}", pause) {
      self = :seen(ui.elapsed())
    }
    :seen(_) => if not is_on_screen { @start_again() }
  }
}

// Call this for every key. Returns whether she could see it as she typed.
pub fn Sighting.note_key(edit self) -> Bool {
  if self is :seen(at) and at < ui.elapsed() { return true }
  @start_again()
  false
}

pub fn Sighting.start_again(edit self) { self = :waiting(ui.elapsed()) }
