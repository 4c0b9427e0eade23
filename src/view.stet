// What the screen shows, and what each key does.
import io
import extra/term_ui as ui
import extra/tui { Key }
import ./alt { AltFilter, is_escape }
import ./app { Command }
import ./document { Document }
import ./editor_view { Notice }
import ./review_view
import ./sighting { Sighting }
import ./top_row

pub data State {
  document: Document,
  is_confirming_quit: Bool = false,
  notice: Notice? = none,
  suggestion: Sighting = Sighting(time_to_read: 0s),
  tip: Sighting = Sighting(time_to_read: 1s),
  warning: Sighting = Sighting(time_to_read: 500ms),
  alt_filter: AltFilter = AltFilter(),
}

table command_for(key: Key) -> Command? {
  :left                    => :move(:half_hours(-1))
  :right                   => :move(:half_hours(1))
  :up                      => :move(:days(-1))
  :down                    => :move(:days(1))
  :home                    => :move(:start_of_day)
  :end                     => :move(:end_of_day)
  :char('+') or :char('=') => :move(:minutes(1))
  :char('-')               => :move(:minutes(-1))
  :char(' ')               => :toggle_block
  :char('u')               => :undo
  :char('v')               => :review
  :char('y')               => :take_tip
  :char('t')               => :next_limit
  :char('n')               => :paint(:no_parking)
  :char('l')               => :paint(:loading)
  :char('p')               => :paint(:paid)
  :char('w')               => :paint(:time_limited)
  :char('r')               => :paint(:permit)
  :char('f')               => :paint(:free)
  :char('e')               => :toggle_exemption
  else                     => none
}

// This runs several times for each key, so it changes the state only inside a handler.
pub fn show(edit state: State) {
  claim state.document.path == old state.document.path
  claim before io.save(path, _, _) { path == old state.document.path }
  claim never uses Document.save except [save]

  top_row.show(state.document)
  state.warning.watch("warning", is_on_screen: state.document.has_warning())
  ui.intercept_keys(event => {
    _ = state.warning.note_key()
    state.alt_filter.drops(event)
  })

  body(edit state)

  // During a review, the sign on the screen isn't the one that would be saved.
  if state.document.app.reviewing is none {
    if is_typed('s') { _ = save(edit state) }
    if is_typed('q') {
      if state.document.has_unsaved_changes() { state.is_confirming_quit = true } else { ui.quit() }
    }
  }

  if state.is_confirming_quit { quit_dialog(edit state) }
}

// Returns whether it was saved. An `s` that was typed before she could read a warning doesn't
// count.
fn save(edit state: State) -> Bool {
  claim before Document.save(document) {
    not document.has_warning() or last Sighting.note_key returned true
  }

  if state.document.has_warning() and not state.warning.note_key() { return false }
  state.warning.start_again()
  state.document.save()
}

fn is_typed(letter: Char) -> Bool {
  ui.is_pressed(:char(letter)) or ui.is_pressed(:char(letter.upper_ascii()))
}

fn quit_dialog(edit state: State) {
  ui.dialog("quit", "The sign isn't saved", width: :fixed(52), () => {
    ui.label(" s save and quit   d discard and quit   Esc stay")
    if is_typed('s') {
      state.is_confirming_quit = false
      if save(edit state) { ui.quit() }
    }

    if is_typed('d') { ui.quit() }
    ui.on_event(event => {
      if not is_escape(event) { return false }
      state.is_confirming_quit = false
      true
    })
  })
}

fn body(edit state: State) {
  ui.with_size((columns, rows) => {
    // She can't approve what she can't see.
    is_reviewing = state.document.app.reviewing is not none
    is_hidden = is_reviewing and not review_view.fits(columns, rows)
    is_tip_readable =
      not is_reviewing and editor_view.is_tip_readable(state.document.app, columns, rows)
    state.suggestion.watch("suggestion", is_on_screen: is_reviewing and not is_hidden)
    state.tip.watch("tip", is_on_screen: is_tip_readable and not state.is_confirming_quit)
    ui.on_event(event => {
      was_seen = if is_reviewing { state.suggestion.note_key() } else { state.tip.note_key() }
      command = command_in(event) else return false
      if command != :take_tip {
        state.apply(command)
      } else if is_reviewing {
        if was_seen { state.apply(:approve) }
      } else if is_tip_readable {
        state.take_tip(was_seen)
      }

      true
    })

    match state.document.app.reviewing {
      none => editor_view.show(state.document.app, state.notice, columns)
      some(_) if is_hidden => review_view.show_too_small()
      some(index) => review_view.show(state.document.app, index, columns, rows)
    }
  })
}

fn State.apply(edit self, command: Command) {
  earlier = @document.app.sign.week
  @notice = @document.app.apply(command).map(refusal => Notice.refused(refusal))
  if command == :review { @suggestion.start_again() }
  if @document.app.sign.week != earlier { @tip.start_again() }
}

// Waiting wouldn't help with a tip that has several changes, so the app is left to refuse that.
fn State.take_tip(edit self, was_seen: Bool) {
  tip = @document.app.tip() else return
  if was_seen or tip.has_several_changes() { @apply(:take_tip) } else { @notice = :tip_is_unread }

  // A y that's refused counts too, or a held key would take a tip every second.
  @tip.start_again()
}

// The grid shows capitals, so those work too.
fn command_in(event: tui.Event) -> Command? {
  if is_escape(event) { return :cancel }
  :key(key, :plain) = event else return none
  command_for(if key is :char(typed) { :char(typed.lower_ascii()) } else { key })
}
