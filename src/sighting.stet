// Tells a key that was typed with a suggestion, a tip or a warning on the screen from one that was
// typed ahead.
//
// The keys that are waiting are handled at one moment, along with any timer that's due, and then a
// frame is drawn. So if a timer goes off at a moment that has no key, there was none left waiting,
// and every later key was typed after the frame.
import extra/term_ui as ui

const pause = 1ms

// How long a warning has to be on the screen before a key can answer it.
const time_to_read = 500ms

// A warning goes through all four in turn. A suggestion or a tip begins at `waiting`.
pub type Sighting =
  | being_drawn(since: Duration)
  | being_read(since: Duration)
  | waiting(since: Duration)
  | seen(at: Duration)

pub const unseen = Sighting.waiting(0s)

// Call this in every pass of the view, with a name of its own.
pub fn Sighting.watch(edit self, name: Str, is_on_screen: Bool) {
  match self {
    // The keys before the frame may be slow, so the time to read counts from the moment after it.
    :being_drawn(since) => if is_on_screen and ui.after("{name} drawn {since.micros()}", pause) {
      self = :being_read(ui.elapsed())
    }
    :being_read(since) => if ui.after("{name} read {since.micros()}", time_to_read) {
      @start_again()
    }
    :waiting(since) => if is_on_screen and ui.after("{name} after {since.micros()}", pause) {
      self = :seen(ui.elapsed())
    }
    :seen(_) => if not is_on_screen { @start_again() }
  }
}

// Call this for every key. Returns whether she could see it as she typed.
pub fn Sighting.note_key(edit self) -> Bool {
  if self is :seen(at) and at < ui.elapsed() { return true }
  if self is :waiting(_) | :seen(_) { @start_again() }
  false
}

pub fn Sighting.start_again(edit self) { self = :waiting(ui.elapsed()) }

pub fn Sighting.start_with_time_to_read(edit self) { self = :being_drawn(ui.elapsed()) }
