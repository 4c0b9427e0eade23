// Points out suggestions, and lists what one would change before the officer approves it.
import extra/term_ui as ui
import extra/tui { Style }
import ./simplify { Change, Suggestion }
import ./slot_set { SlotSet }
import ./wording { period_text }

// The smallest window that has room for the longest list of changes.
const min_columns = 80
const min_rows = 18

// The tip is on this row, counting from 1, when the sign above it has the least room.
const tip_row = 17

const highlight = Style { color: :yellow, bold: true }

pub fn fits(columns: Size, rows: Size) -> Bool { columns >= min_columns and rows >= min_rows }

pub fn too_small() {
  ui.text("Enlarge the window to {min_columns} by {min_rows} to see this change, or press Esc.")
}

pub fn hint(suggestions: [Suggestion]) {
  if suggestions.first() is some(best) { ui.label(tip_text(best), style: highlight) }
}

fn tip_text(best: Suggestion) -> Text {
  changes = best.changes()
  (start, saving) = (tip_start(changes[0]), "saves {lines_saved(best)}")
  if changes.size > 1 {
    "{start} and {changes.size - 1} more {saving}. v view"
  } else {
    "{start} {saving}. y approve  v view"
  }
}

// Whether the window shows a tip as far as the end of its rule's name. A row that's cut off loses
// its last column to an ellipsis.
pub fn shows_tip(suggestions: [Suggestion], columns: Size, rows: Size) -> Bool {
  best = suggestions.first() else return false
  rows >= tip_row and columns > tip_start(best.changes()[0]).char_count()
}

fn tip_start(change: Change) -> Text { "Tip: {period_text(change.when())} → {change.to.heading()}" }

pub fn title(suggestion: Suggestion, index: Size, count: Size) -> Text {
  "Suggestion {index + 1} of {count}: saves {lines_saved(suggestion)}, but alters these rules"
}

// A change that's too wide for one row takes two.
pub fn change_rows(suggestion: Suggestion, columns: Size) -> List<Text> {
  var rows = List<Text>()
  for change in suggestion.changes() {
    (from, to) =
      ("{period_text(change.when())}: {change.from.heading()}", "→ {change.to.heading()}")
    whole = "{from} {to}"
    if whole.char_count() <= columns { rows.push(whole) } else { rows.extend([from, "    {to}"]) }
  }

  rows
}

pub fn show_changes(rows: [Text]) {
  for row in rows { ui.label(row, style: highlight) }
}

pub fn changed_slots(suggestion: Suggestion) -> SlotSet {
  var slots = SlotSet()
  for change in suggestion.changes() { slots = slots.union(SlotSet.of_period(change.when())) }
  slots
}

fn lines_saved(suggestion: Suggestion) -> Text {
  suggestion.lines_saved().with_noun("line", "lines")
}
