// Draws the week, with a row for each day, and its legend. Each rule has a letter as well as a
// color, so the grid can be read without color.
import extra/term_ui as ui
import extra/tui { Frame, Run, Style }
import ./app { App, Brush }
import ./slot_set { SlotSet }
import ./styles { bold, dim }
import ./week { Day, Rule, Slot, Week, day_of, days_per_week, slots_per_day }
import ./wording

// The room for a day's name, to the left of its cells.
const margin = 4

const legend_width = 24
const gutter = 2

pub const height = 1 + days_per_week

// The columns that it takes, if each half hour is `zoom` columns wide.
fn width(zoom: Size) -> Size { margin + slots_per_day * zoom }

// A rule that exempts permits has a small letter.
pub fn look(rule: Rule) -> (Text, Style) {
  (letter, style) = look_of_kind(rule)
  (if rule.is_exempt() { letter.lower_ascii() } else { letter }, style)
}

// The letter is also the key that paints the rule.
table look_of_kind(rule: Rule) -> (Str, Style) {
  :no_parking         => ("N", Style { color: :numbered(231), background: :numbered(160) })
  :loading(_)         => ("L", Style { color: :numbered(16), background: :numbered(220) })
  :paid(_, _)         => ("P", Style { color: :numbered(231), background: :numbered(28) })
  :time_limited(_, _) => ("W", Style { color: :numbered(16), background: :numbered(116) })
  :permit             => ("R", Style { color: :numbered(231), background: :numbered(26) })
  :free               => ("·", dim)
}

// `week` is her grid, or a suggestion's.
pub fn show(app: App, week: Week, marked: SlotSet, columns: Size) {
  zoom = if columns >= width(2) + gutter + legend_width { 2 } else { 1 }
  ui.row(height: :fixed(height), gap: gutter, () => {
    ui.canvas(width: :fixed(width(zoom)), (edit frame) => {
      draw(edit frame, week, app.cursor.slot(), marked, zoom)
    })

    ui.column(width: :fill, () => legend(app))
  })
}

fn draw(edit frame: Frame, week: Week, cursor: Slot, marked: SlotSet, zoom: Size) {
  draw_hours(edit frame, cursor, zoom)
  for day in 0..days_per_week {
    is_current = day == day_of(cursor)
    frame.put(0, 1 + day, wording.day_names[day], Style { bold: is_current, dim: not is_current })
    for column, letter in day_letters(week, day, zoom).char_list() {
      slot = day * slots_per_day + column / zoom
      rule = week.rules[slot]
      style = if marked.has(slot) { Style { reverse: true } } else { look(rule).1 }
      underline = rule.limit() != :unlimited
      frame.put(margin + column, 1 + day, "{letter}", Style { ..style, underline })
    }
  }

  frame.cursor = (margin + cursor % slots_per_day * zoom, 1 + day_of(cursor))
}

fn draw_hours(edit frame: Frame, cursor: Slot, zoom: Size) {
  pointer = cursor % slots_per_day * zoom
  step = if zoom == 1 { 6 } else { 4 }
  for time in 0..slots_per_day by step {
    (column, label) = (time * zoom, wording.start_text(time).lower_ascii())
    is_under_pointer = column <= pointer < column + label.size
    if not is_under_pointer { frame.put(margin + column, 0, label, dim) }
  }

  frame.put(margin + pointer, 0, "▼", bold)
}

// A period's limit is written into it if there's room, as in "P2hPPP".
fn day_letters(week: Week, day: Day, zoom: Size) -> Text {
  var letters = ""
  for run in week.rules[day * slots_per_day..(day + 1) * slots_per_day].chunks_by(rule => rule) {
    (letter, tag, columns) = (look(run[0]).0, limit_tag(run[0]), run.size * zoom)
    letters += if tag.size < columns {
      letter + tag + letter.repeat(columns - 1 - tag.size)
    } else {
      letter.repeat(columns)
    }
  }

  letters
}

fn limit_tag(rule: Rule) -> Text {
  minutes = rule.limit().minutes else return ""
  if minutes % 60 == 0 { "{minutes / 60}h" } else { "{minutes}m" }
}

// It has only as many rows as the grid.
fn legend(app: App) {
  for brush in Brush.all {
    (key, title, sample) = brush_help(brush)
    legend_row(key, Style { ..look(sample).1, dim: false }, title, [sample])
  }

  exempt = [Rule.paid(:unlimited, :exempt), Rule.time_limited(:two_hours, :exempt)]
  legend_row("e", Style {}, "Permits exempt", exempt)
  ui.styled_text(
    [Run { text: " t  Time limit: " }, Run { text: app.limit.label, style: bold }],
    wraps: false,
  )
}

// Its key, its name, and a rule that looks like those that it paints.
table brush_help(brush: Brush) -> (Str, Str, Rule) {
  :no_parking   => ("n", "No parking", :no_parking)
  :loading      => ("l", "Loading", :loading(:unlimited))
  :paid         => ("p", "Paid", :paid(:unlimited, :not_exempt))
  :time_limited => ("w", "Time-limited", :time_limited(:two_hours, :not_exempt))
  :permit       => ("r", "Resident permit", :permit)
  :free         => ("f", "Free", :free)
}

// It ends with the letters that the grid has for these rules.
fn legend_row(key: Str, key_style: Style, title: Str, samples: [Rule]) {
  var runs: List<Run> = [
    Run { text: " {key} ", style: key_style },
    Run { text: " {title.pad_end(15)}" },
  ]
  for rule in samples {
    (letter, style) = look(rule)
    runs.extend([Run { text: " " }, Run { text: letter, style }])
  }

  ui.styled_text(runs, wraps: false)
}
