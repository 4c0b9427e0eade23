// What the screen shows, and what each key does.
import io
import extra/term_ui as ui
import extra/tui { Key, Run, Style }
import ./alt { AltFilter, is_escape }
import ./app { App, Brush, Command, Refusal }
import ./document { Document }
import ./grid_view
import ./review_view
import ./sighting { Sighting }
import ./sign { Sign }
import ./slot_set { SlotSet }
import ./stay_view
import ./styles { alarm, bold, dim }
import ./top_row
import ./week { Rule, Week }
import ./wording

const legend_width = 24
const gutter = 2
const least_review_rows = 3  // its title, a row of the sign, and the keys

pub data State {
  document: Document,
  is_confirming_quit: Bool = false,
  suggestion: Sighting = Sighting(time_to_read: 0s),
  tip: Sighting = Sighting(time_to_read: 1s),
  warning: Sighting = Sighting(time_to_read: 500ms),
  alt_filter: AltFilter = AltFilter(),
}

table command_for(key: Key) -> Command? {
  :left                    => :move(:half_hours(-1))
  :right                   => :move(:half_hours(1))
  :up                      => :move(:days(-1))
  :down                    => :move(:days(1))
  :home                    => :move(:start_of_day)
  :end                     => :move(:end_of_day)
  :char('+') or :char('=') => :move(:minutes(1))
  :char('-')               => :move(:minutes(-1))
  :char(' ')               => :toggle_block
  :char('u')               => :undo
  :char('v')               => :review
  :char('y')               => :approve
  :char('t')               => :next_limit
  :char('n')               => :paint(:no_parking)
  :char('l')               => :paint(:loading)
  :char('p')               => :paint(:paid)
  :char('w')               => :paint(:time_limited)
  :char('r')               => :paint(:permit)
  :char('f')               => :paint(:free)
  :char('e')               => :toggle_exemption
  else                     => none
}

// Its key, its name, and a rule that looks like those that it paints.
table brush_help(brush: Brush) -> (Str, Str, Rule) {
  :no_parking   => ("n", "No parking", :no_parking)
  :loading      => ("l", "Loading", :loading(:unlimited))
  :paid         => ("p", "Paid", :paid(:unlimited, :not_exempt))
  :time_limited => ("w", "Time-limited", :time_limited(:two_hours, :not_exempt))
  :permit       => ("r", "Resident permit", :permit)
  :free         => ("f", "Free", :free)
}

table refusal_text(refusal: Refusal) -> Str {
  :no_limit_chosen   => "Nothing painted: choose a limit with t, and then press w."
  :nothing_to_exempt => "Nothing changed: only paid and time-limited hours can exempt permits."
  :tip_has_more      => "Nothing changed: the tip has more changes than it shows. Press v to see them."
  :tip_is_unread     => "Tip not taken: wait a second to read it, and then press y."
}

// This runs several times for each key, so it changes the state only inside a handler.
pub fn show(edit state: State) {
  claim state.document.path == old state.document.path
  claim before io.save(path, _, _) { path == old state.document.path }
  claim never uses Document.save except [save]

  top_row.show(state.document)
  state.warning.watch("warning", is_on_screen: state.document.has_warning())
  ui.intercept_keys(event => {
    _ = state.warning.note_key()
    state.alt_filter.drops(event)
  })

  body(edit state.document.app, edit state.suggestion, edit state.tip, state.is_confirming_quit)

  // During a review, the sign on the screen isn't the one that would be saved.
  if state.document.app.reviewing is none {
    if is_typed('s') { _ = save(edit state) }
    if is_typed('q') {
      if state.document.has_unsaved_changes() { state.is_confirming_quit = true } else { ui.quit() }
    }
  }

  if state.is_confirming_quit { quit_dialog(edit state) }
}

// Returns whether it was saved. An `s` that was typed before she could read a warning doesn't
// count.
fn save(edit state: State) -> Bool {
  claim before Document.save(document) {
    not document.has_warning() or last Sighting.note_key returned true
  }

  if state.document.has_warning() and not state.warning.note_key() { return false }
  state.warning.start_again()
  state.document.save()
}

fn is_typed(letter: Char) -> Bool {
  ui.is_pressed(:char(letter)) or ui.is_pressed(:char(letter.upper_ascii()))
}

fn quit_dialog(edit state: State) {
  ui.dialog("quit", "The sign isn't saved", width: :fixed(52), () => {
    ui.label(" s save and quit   d discard and quit   Esc stay")
    if is_typed('s') {
      state.is_confirming_quit = false
      if save(edit state) { ui.quit() }
    }

    if is_typed('d') { ui.quit() }
    ui.on_event(event => {
      if not is_escape(event) { return false }
      state.is_confirming_quit = false
      true
    })
  })
}

fn body(edit app: App, edit suggestion: Sighting, edit tip: Sighting, is_covered: Bool) {
  ui.with_size((columns, rows) => {
    // She can't approve what she can't see.
    is_reviewing = app.reviewing is not none
    is_hidden = is_reviewing and not review_view.fits(columns, top_row.height + rows)
    has_tip = review_view.shows_tip(app.suggestions, columns, top_row.height + rows)
    suggestion.watch("suggestion", is_on_screen: is_reviewing and not is_hidden)
    tip.watch("tip", is_on_screen: has_tip and not is_reviewing and not is_covered)
    ui.on_event(event => {
      was_seen = if is_reviewing { suggestion.note_key() } else { tip.note_key() }
      command = command_in(event) else return false
      if command == :review { suggestion.start_again() }

      earlier = app.sign.week
      if command != :approve or was_seen {
        app.apply(command)
      } else if has_tip {
        app.apply(:approve_too_soon)
      }

      // A y that's refused counts too, or a held key would take a tip every second.
      if command == :approve or app.sign.week != earlier { tip.start_again() }
      true
    })

    match app.reviewing {
      none => editor(app, columns)
      some(_) if is_hidden => review_view.too_small()
      some(index) => review(app, index, columns, rows)
    }
  })
}

// The grid shows capitals, so those work too.
fn command_in(event: tui.Event) -> Command? {
  if is_escape(event) { return :cancel }
  :key(key, :plain) = event else return none
  command_for(if key is :char(typed) { :char(typed.lower_ascii()) } else { key })
}

fn editor(app: App, columns: Size) {
  grid_and_legend(app, app.sign.week, SlotSet.of_period(app.cursor.selection()), columns)
  heading(stay_view.title(app.sign.week, app.cursor.minute))
  stay_view.show(app.sign.week, app.cursor.minute)
  sign_heading("Sign", app.sign)
  sign_lines(app.sign)
  review_view.hint(app.suggestions)
  help(app)
}

// Shows the grid and the sign as they would be, with the changes marked.
fn review(app: App, index: Size, columns: Size, rows: Size) {
  suggestion = app.suggestions[index]
  changes = review_view.change_rows(suggestion, columns)

  // She has to see every change, so the sign's heading gives way to a long list, or else the grid.
  var spare_rows = rows - changes.size - least_review_rows
  if spare_rows >= grid_view.height {
    grid_and_legend(app, suggestion.after.week, review_view.changed_slots(suggestion), columns)
    spare_rows -= grid_view.height
  }

  heading(review_view.title(suggestion, index, app.suggestions.size))
  review_view.show_changes(changes)
  if spare_rows > 0 { sign_heading("The sign would be", suggestion.after) }
  sign_lines(suggestion.after)
  ui.label("y approve  v next suggestion  Esc keep the rules as they are", style: bold)
}

fn grid_and_legend(app: App, week: Week, marked: SlotSet, columns: Size) {
  zoom = if columns >= grid_view.width(2) + gutter + legend_width { 2 } else { 1 }
  ui.row(height: :fixed(grid_view.height), gap: gutter, () => {
    ui.canvas(width: :fixed(grid_view.width(zoom)), (edit frame) => {
      grid_view.draw(edit frame, week, app.cursor.slot(), marked, zoom)
    })

    ui.column(width: :fill, () => legend(app))
  })
}

// It has only as many rows as the grid.
fn legend(app: App) {
  for brush in Brush.all {
    (key, title, sample) = brush_help(brush)
    legend_row(key, Style { ..grid_view.look(sample).1, dim: false }, title, [sample])
  }

  exempt = [Rule.paid(:unlimited, :exempt), Rule.time_limited(:two_hours, :exempt)]
  legend_row("e", Style {}, "Permits exempt", exempt)
  ui.styled_text(
    [Run { text: " t  Time limit: " }, Run { text: app.limit.label, style: bold }],
    wraps: false,
  )
}

// It ends with the letters that the grid has for these rules.
fn legend_row(key: Str, key_style: Style, title: Str, samples: [Rule]) {
  var runs: List<Run> = [
    Run { text: " {key} ", style: key_style },
    Run { text: " {title.pad_end(15)}" },
  ]
  for rule in samples {
    (letter, style) = grid_view.look(rule)
    runs.extend([Run { text: " " }, Run { text: letter, style }])
  }

  ui.styled_text(runs, wraps: false)
}

fn sign_heading(title: Str, sign: Sign) {
  heading("{title}: {sign.line_count().with_noun("line", "lines")}")
}

fn sign_lines(sign: Sign) {
  if sign.line_count() == 0 {
    return ui.canvas(
      (edit frame) => frame.put(0, 0, "The curb is free all week, so it needs no sign.", dim)
    )
  }

  ui.scroll_list("sign", sign.line_count(), takes_focus: false, index => {
    line = sign.statements[index]
    (letter, style) = grid_view.look(line.rule)
    ui.row(gap: 1, () => {
      ui.label(" {letter} ", style: style, width: :fixed(3))
      ui.text(wording.statement_text(line), style: bold, width: :fill)
    })
  })
}

fn heading(title: Str) {
  ui.row(gap: 1, () => {
    ui.label(title, style: Style { color: :cyan, bold: true })
    ui.canvas(height: :fixed(1), (edit frame) => frame.put(0, 0, "─".repeat(frame.columns), dim))
  })
}

fn help(app: App) {
  if app.refusal is some(refusal) {
    ui.label(refusal_text(refusal), style: alarm)
  } else if app.cursor.is_selecting() {
    ui.label("Selected {wording.period_text(app.cursor.selection())}. Paint it, or Esc to cancel.")
  } else {
    ui.label(
      "Arrows move  +/- minute  Space select  u undo  PgUp/Dn scroll  s save  q quit",
      style: dim,
    )
  }
}
