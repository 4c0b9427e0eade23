// What the screen shows, and what each key does.
import io
import extra/term_ui as ui
import extra/tui { Key }
import ./alt { AltFilter, is_escape }
import ./app { App, Command }
import ./document { Document }
import ./editor_view
import ./review_view
import ./sighting { Sighting }
import ./top_row

pub data State {
  document: Document,
  is_confirming_quit: Bool = false,
  suggestion: Sighting = Sighting(time_to_read: 0s),
  tip: Sighting = Sighting(time_to_read: 1s),
  warning: Sighting = Sighting(time_to_read: 500ms),
  alt_filter: AltFilter = AltFilter(),
}

table command_for(key: Key) -> Command? {
  :left                    => :move(:half_hours(-1))
  :right                   => :move(:half_hours(1))
  :up                      => :move(:days(-1))
  :down                    => :move(:days(1))
  :home                    => :move(:start_of_day)
  :end                     => :move(:end_of_day)
  :char('+') or :char('=') => :move(:minutes(1))
  :char('-')               => :move(:minutes(-1))
  :char(' ')               => :toggle_block
  :char('u')               => :undo
  :char('v')               => :review
  :char('y')               => :approve
  :char('t')               => :next_limit
  :char('n')               => :paint(:no_parking)
  :char('l')               => :paint(:loading)
  :char('p')               => :paint(:paid)
  :char('w')               => :paint(:time_limited)
  :char('r')               => :paint(:permit)
  :char('f')               => :paint(:free)
  :char('e')               => :toggle_exemption
  else                     => none
}

// This runs several times for each key, so it changes the state only inside a handler.
pub fn show(edit state: State) {
  claim state.document.path == old state.document.path
  claim before io.save(path, _, _) { path == old state.document.path }
  claim never uses Document.save except [save]

  top_row.show(state.document)
  state.warning.watch("warning", is_on_screen: state.document.has_warning())
  ui.intercept_keys(event => {
    _ = state.warning.note_key()
    state.alt_filter.drops(event)
  })

  body(edit state.document.app, edit state.suggestion, edit state.tip, state.is_confirming_quit)

  // During a review, the sign on the screen isn't the one that would be saved.
  if state.document.app.reviewing is none {
    if is_typed('s') { _ = save(edit state) }
    if is_typed('q') {
      if state.document.has_unsaved_changes() { state.is_confirming_quit = true } else { ui.quit() }
    }
  }

  if state.is_confirming_quit { quit_dialog(edit state) }
}

// Returns whether it was saved. An `s` that was typed before she could read a warning doesn't
// count.
fn save(edit state: State) -> Bool {
  claim before Document.save(document) {
    not document.has_warning() or last Sighting.note_key returned true
  }

  if state.document.has_warning() and not state.warning.note_key() { return false }
  state.warning.start_again()
  state.document.save()
}

fn is_typed(letter: Char) -> Bool {
  ui.is_pressed(:char(letter)) or ui.is_pressed(:char(letter.upper_ascii()))
}

fn quit_dialog(edit state: State) {
  ui.dialog("quit", "The sign isn't saved", width: :fixed(52), () => {
    ui.label(" s save and quit   d discard and quit   Esc stay")
    if is_typed('s') {
      state.is_confirming_quit = false
      if save(edit state) { ui.quit() }
    }

    if is_typed('d') { ui.quit() }
    ui.on_event(event => {
      if not is_escape(event) { return false }
      state.is_confirming_quit = false
      true
    })
  })
}

fn body(edit app: App, edit suggestion: Sighting, edit tip: Sighting, is_covered: Bool) {
  ui.with_size((columns, rows) => {
    // She can't approve what she can't see.
    is_reviewing = app.reviewing is not none
    is_hidden = is_reviewing and not review_view.fits(columns, rows)
    is_tip_readable = editor_view.is_tip_readable(app, columns, rows)
    suggestion.watch("suggestion", is_on_screen: is_reviewing and not is_hidden)
    tip.watch("tip", is_on_screen: is_tip_readable and not is_reviewing and not is_covered)
    ui.on_event(event => {
      was_seen = if is_reviewing { suggestion.note_key() } else { tip.note_key() }
      command = command_in(event) else return false
      if command == :review { suggestion.start_again() }

      earlier = app.sign.week
      if command != :approve or was_seen {
        app.apply(command)
      } else if is_tip_readable {
        app.apply(:approve_too_soon)
      }

      // A y that's refused counts too, or a held key would take a tip every second.
      if command == :approve or app.sign.week != earlier { tip.start_again() }
      true
    })

    match app.reviewing {
      none => editor_view.show(app, columns)
      some(_) if is_hidden => review_view.show_too_small()
      some(index) => review_view.show(app, index, columns, rows)
    }
  })
}

// The grid shows capitals, so those work too.
fn command_in(event: tui.Event) -> Command? {
  if is_escape(event) { return :cancel }
  :key(key, :plain) = event else return none
  command_for(if key is :char(typed) { :char(typed.lower_ascii()) } else { key })
}
