// What the screen shows, and what each key does.
import extra/term_ui as ui
import extra/tui { Key, Run, Style }
import ./app { App, Brush, Command }
import ./grid_view
import ./sign { Sign }
import ./slot_set { SlotSet }
import ./stay_view
import ./wording

const legend_width = 24
const gutter = 2
const bold = Style { bold: true }
const dim = Style { dim: true }

table command_for(key: Key) -> Command? {
  :left                    => :move(:half_hours(-1))
  :right                   => :move(:half_hours(1))
  :up                      => :move(:days(-1))
  :down                    => :move(:days(1))
  :home                    => :move(:start_of_day)
  :end                     => :move(:end_of_day)
  :char('+') or :char('=') => :move(:minutes(1))
  :char('-')               => :move(:minutes(-1))
  :char(' ')               => :toggle_block
  :escape                  => :cancel
  :char('t')               => :next_limit
  :char('n')               => :paint(:no_parking)
  :char('l')               => :paint(:loading)
  :char('p')               => :paint(:paid)
  :char('r')               => :paint(:permit)
  :char('f')               => :paint(:free)
  else                     => none
}

table brush_help(brush: Brush) -> (Str, Str) {
  :no_parking => ("n", "No parking")
  :loading    => ("l", "Loading")
  :paid       => ("p", "Paid")
  :permit     => ("r", "Resident permit")
  :free       => ("f", "Free")
}

// This runs several times for each key, so it changes the state only inside a handler.
pub fn show(edit app: App) {
  ui.on_event(event => {
    :key(key, :plain) = event else return false

    // The grid shows capitals, so those paint too.
    command = command_for(if key is :char(typed) { :char(typed.lower_ascii()) } else { key })
    app.apply(command else return false)
    true
  })

  if ui.is_pressed(:char('q')) { ui.quit() }

  grid_and_legend(app)
  heading(stay_view.title(app.sign.week, app.cursor.minute))
  stay_view.show(app.sign.week, app.cursor.minute)
  sign_lines(app.sign)
  help(app)
}

fn grid_and_legend(app: App) {
  ui.with_size(height: :fixed(grid_view.height), (columns, _) => ui.row(gap: gutter, () => {
    zoom = if columns >= grid_view.width(2) + gutter + legend_width { 2 } else { 1 }
    marked = SlotSet.of_period(app.cursor.selection())
    ui.canvas(width: :fixed(grid_view.width(zoom)), (edit frame) => {
      grid_view.draw(edit frame, app.sign.week, app.cursor.slot(), marked, zoom)
    })

    ui.column(width: :fill, () => legend(app))
  }))
}

fn legend(app: App) {
  ui.label("Paint with", style: dim)
  for brush in Brush.all {
    (key, title) = brush_help(brush)
    style = Style { ..grid_view.look(brush.rule(:unlimited)).1, dim: false }
    ui.styled_text([Run { text: " {key} ", style }, Run { text: " {title}" }], wraps: false)
  }

  ui.label(" t  Time limit for l, p")
  ui.label("    {app.limit.label}", style: bold)
}

fn sign_lines(sign: Sign) {
  heading("Sign: {sign.line_count().with_noun("line", "lines")}")
  if sign.line_count() == 0 {
    ui.label("The curb is free all week, so it needs no sign.", style: dim)
  }

  ui.scroll_list("sign", sign.line_count(), takes_focus: false, index => {
    line = sign.statements[index]
    (letter, style) = grid_view.look(line.rule)
    ui.row(gap: 1, () => {
      ui.label(" {letter} ", style: style, width: :fixed(3))
      ui.text(wording.statement_text(line), style: bold, width: :fill)
    })
  })
}

fn heading(title: Str) {
  ui.row(gap: 1, () => {
    ui.label(title, style: Style { color: :cyan, bold: true })
    ui.canvas(height: :fixed(1), (edit frame) => frame.put(0, 0, "─".repeat(frame.columns), dim))
  })
}

fn help(app: App) {
  if app.cursor.is_selecting() {
    ui.label("Selected {wording.period_text(app.cursor.selection())}. Paint it, or Esc to cancel.")
  } else {
    ui.label("Arrows move  +/- minute  Space select  q quit", style: dim)
  }
}
