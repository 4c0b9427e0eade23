// Tells a key that was typed once she could read a suggestion, a tip or a warning from one that was
// typed too soon.
//
// The keys that are waiting are handled at one moment, along with any timer that's due, and then a
// frame is drawn. So if a timer goes off at a moment that has no key, there was none left waiting,
// and every later key was typed after the frame.
import extra/term_ui as ui

const pause = 1ms

// It goes through all four in turn, or begins at `waiting` if it needs no time to read.
type Stage =
  | being_drawn(since: Duration)
  | being_read(since: Duration)
  | waiting(since: Duration)
  | seen(at: Duration)

pub type Sighting {
  // How long it has to be on the screen before a key can answer it.
  time_to_read: Duration,
  stage: Stage,
  pub readonly is_on_screen: Bool = false,
}

pub fn Sighting.new(time_to_read: Duration) -> Sighting {
  Sighting { time_to_read, stage: first_stage(time_to_read, 0s) }
}

fn first_stage(time_to_read: Duration, now: Duration) -> Stage {
  if time_to_read == 0s { :waiting(now) } else { :being_drawn(now) }
}

// Call this in every pass of the view, with a name of its own.
pub fn Sighting.watch(edit self, name: Str, is_on_screen: Bool) {
  @is_on_screen = is_on_screen
  if not is_on_screen { return @start_again() }

  match @stage {
    // The keys before the frame may be slow, so the time to read counts from the moment after it.
    :being_drawn(since) => if ui.after("{name} drawn {since.micros()}", pause) {
      @stage = :being_read(ui.elapsed())
    }
    :being_read(since) => if ui.after("{name} read {since.micros()}", @time_to_read) {
      @stage = :waiting(ui.elapsed())
    }
    :waiting(since) => if ui.after("{name} after {since.micros()}", pause) {
      @stage = :seen(ui.elapsed())
    }
    :seen(_) => {}
  }
}

// Call this for every key, since one that comes too soon may have more waiting behind it.
pub fn Sighting.note_key(edit self) {
  if @stage is :waiting(_) | :seen(_) and not @was_read() { @stage = :waiting(ui.elapsed()) }
}

// Whether she had had time to read it, when she typed the key that's being handled.
pub fn Sighting.was_read(self) -> Bool { @stage is :seen(at) and at < ui.elapsed() }

pub fn Sighting.start_again(edit self) { @stage = first_stage(@time_to_read, ui.elapsed()) }
