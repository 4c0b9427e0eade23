// A suggestion's screen, which lists what it would change before the officer approves it.
import extra/term_ui as ui
import ./app { App }
import ./grid_view
import ./sign_view
import ./simplify { Suggestion }
import ./slot_set { SlotSet }
import ./styles { bold, heading, highlight }
import ./top_row
import ./wording { period_text }

// The smallest window that has room for the longest list of changes.
const min_columns = 80
const min_rows = 18

const least_other_rows = 3  // its title, a row of the sign, and the keys

// Takes the room below the top row.
pub fn fits(columns: Size, rows: Size) -> Bool {
  columns >= min_columns and top_row.height + rows >= min_rows
}

// Shows the grid and the sign as they would be, with the changes marked.
pub fn show(app: App, index: Size, columns: Size, rows: Size) {
  if not fits(columns, rows) {
    return ui.text(
      "Enlarge the window to {min_columns} by {min_rows} to see this change, or press Esc."
    )
  }

  suggestion = app.suggestions[index]
  changes = change_rows(suggestion, columns)

  // She has to see every change, so the sign's heading gives way to a long list, or else the grid.
  var spare_rows = rows - changes.size - least_other_rows
  if spare_rows >= grid_view.height {
    grid_view.show(app, suggestion.after.week, changed_slots(suggestion), columns)
    spare_rows -= grid_view.height
  }

  heading(title(suggestion, index, app.suggestions.size))
  for row in changes { ui.label(row, style: highlight) }
  if spare_rows > 0 {
    sign_view.show_heading("The sign would be", suggestion.after)
  }

  sign_view.show_lines(suggestion.after)
  ui.label("y approve  v next suggestion  Esc keep the rules as they are", style: bold)
}

fn title(suggestion: Suggestion, index: Size, count: Size) -> Text {
  "Suggestion {index + 1} of {count}: {saving(suggestion)}, but alters these rules"
}

pub fn saving(suggestion: Suggestion) -> Text {
  "saves {suggestion.lines_saved().with_noun("line", "lines")}"
}

// A change that's too wide for one row takes two.
fn change_rows(suggestion: Suggestion, columns: Size) -> List<Text> {
  var rows = List<Text>()
  for change in suggestion.changes() {
    (from, to) =
      ("{period_text(change.when())}: {change.from.heading()}", "→ {change.to.heading()}")
    whole = "{from} {to}"
    if whole.char_count() <= columns { rows.push(whole) } else { rows.extend([from, "    {to}"]) }
  }

  rows
}

fn changed_slots(suggestion: Suggestion) -> SlotSet {
  var slots = SlotSet()
  for change in suggestion.changes() { slots = slots.union(SlotSet.of_period(change.when())) }
  slots
}
