// Terminals send Alt and a character as Esc and then that character. Here it counts as Esc alone.
//
// term_ui's own `uses_alt` won't do, since it also takes Esc and an arrow, or Esc and Ctrl-C, for
// one key.
import extra/term_ui as ui
import extra/tui { Event }

// `escaped_at` is the moment of the latest key, if that was Esc.
pub type AltFilter { escaped_at: Duration? }

pub fn AltFilter.new() -> AltFilter { AltFilter { escaped_at: none } }

// Call this for every key. Keys that arrive together are handled at one moment.
pub fn AltFilter.drops(edit self, event: Event) -> Bool {
  came_with_escape = @escaped_at == ui.elapsed()
  @escaped_at = if event is :key(:escape, :plain) { ui.elapsed() } else { none }
  came_with_escape and event is :key(:char(_), :plain)
}

// Esc and [ or O could begin a longer key, so those arrive as one event.
pub fn is_escape(event: Event) -> Bool { event is :key(:escape, :plain) | :key(:char(_), :alt) }
