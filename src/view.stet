// Puts the screen together, and carries out each key. A key that answers a suggestion, a tip or a
// warning counts only if she had had time to read that.
import io
import extra/term_ui as ui
import extra/tui { Event }
import ./alt { AltFilter }
import ./app { Command }
import ./document { Document }
import ./editor_view { Notice }
import ./keys { Action, Screen }
import ./review_view
import ./sighting { Sighting }
import ./top_row

pub data State {
  document: Document,
  is_confirming_quit: Bool = false,
  notice: Notice? = none,
  suggestion: Sighting = Sighting(time_to_read: 0s),
  tip: Sighting = Sighting(time_to_read: 1s),
  warning: Sighting = Sighting(time_to_read: 500ms),
  alt_filter: AltFilter = AltFilter(),
}

// This runs several times for each key, so only the timers and the key's handler change the state.
pub fn show(edit state: State) {
  claim state.document.path == old state.document.path
  claim before io.save(path, _, _) { path == old state.document.path }
  claim never uses Document.save except [State.save]

  top_row.show(state.document)
  ui.with_size((columns, rows) => {
    state.run_timers(columns, rows)
    show_body(state, columns, rows)
  })

  if state.is_confirming_quit { show_quit_question() }
  ui.intercept_keys(event => state.handle(event))
}

fn show_body(state: State, columns: Size, rows: Size) {
  app = state.document.app
  match app.reviewing {
    none => editor_view.show(app, state.notice, columns)
    some(index) => review_view.show(app, index, columns, rows)
  }
}

fn show_quit_question() {
  ui.dialog("quit", "The sign isn't saved", width: :fixed(52), () => {
    ui.label(" s save and quit   d discard and quit   Esc stay")
  })
}

fn State.screen(self) -> Screen {
  if @is_confirming_quit { return :quit_question }
  if @document.app.reviewing is none { :editor } else { :suggestion }
}

// Each one's time to read runs only while she can see it. This takes the room below the top row.
fn State.run_timers(edit self, columns: Size, rows: Size) {
  is_suggestion_readable = @screen() == :suggestion and review_view.fits(columns, rows)
  is_tip_readable =
    @screen() == :editor and editor_view.is_tip_readable(@document.app, columns, rows)
  @suggestion.watch("suggestion", is_on_screen: is_suggestion_readable)
  @tip.watch("tip", is_on_screen: is_tip_readable)
  @warning.watch("warning", is_on_screen: @document.has_warning())
}

// Every key comes here first. Returns false to pass it on to term_ui.
fn State.handle(edit self, event: Event) -> Bool {
  @suggestion.note_key()
  @tip.note_key()
  @warning.note_key()
  if @alt_filter.drops(event) { return true }

  action = keys.action_for(@screen(), event) else return false
  @carry_out(action)
  true
}

fn State.carry_out(edit self, action: Action) {
  match action {
    :apply(command) => @apply(command)
    :take_tip_if_read => @take_tip_if_read()
    :approve_if_read => if @suggestion.was_read() { @apply(:approve) }
    :save => _ = @save()
    :quit => if @document.has_unsaved_changes() { @is_confirming_quit = true } else { ui.quit() }
    :save_and_quit => {
      @is_confirming_quit = false
      if @save() { ui.quit() }
    }
    :discard_and_quit => ui.quit()
    :stay => @is_confirming_quit = false
  }
}

fn State.apply(edit self, command: Command) {
  earlier = @document.app.sign.week
  @notice = @document.app.apply(command).map(refusal => Notice.refused(refusal))
  if command == :review { @suggestion.start_again() }
  if @document.app.sign.week != earlier { @tip.start_again() }
}

fn State.take_tip_if_read(edit self) {
  if not @tip.is_on_screen { return }

  // The app refuses a tip that has several changes, so it's no use telling her to wait for that.
  has_several_changes = @document.app.tip() is some(tip) and tip.has_several_changes()
  if @tip.was_read() or has_several_changes { @apply(:take_tip) } else { @notice = :tip_is_unread }

  // A y that's refused counts too, or a held key would take a tip every second.
  @tip.start_again()
}

// Returns whether it was saved. An `s` that was typed before she could read a warning doesn't
// count.
fn State.save(edit self) -> Bool {
  claim before Document.save(document) {
    not document.has_warning() or last Sighting.was_read returned true
  }

  if @document.has_warning() and not @warning.was_read() { return false }
  @warning.start_again()
  @document.save()
}
