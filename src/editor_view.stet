// The editor's screen, from below the top row to the bottom.
import extra/term_ui as ui
import ./app { App, Refusal }
import ./grid_view
import ./review_view { saving }
import ./sign_view
import ./simplify { Change, Suggestion }
import ./slot_set { SlotSet }
import ./stay_view
import ./styles { alarm, dim, highlight }
import ./wording { period_text }

// Why her latest key did nothing.
pub type Notice = refused(Refusal) | tip_is_unread

pub fn show(app: App, notice: Notice?, columns: Size) {
  grid_view.show(app, app.sign.week, SlotSet.of_period(app.cursor.selection()), columns)
  stay_view.show(app.sign.week, app.cursor.minute)
  sign_view.show_heading("Sign", app.sign)
  sign_view.show_lines(app.sign)
  if app.tip() is some(tip) { ui.label(tip_text(tip), style: highlight) }
  bottom_row(app, notice)
}

// The rows that `show` puts above the tip, when the sign has the least room.
const rows_above_tip = grid_view.height + stay_view.height + sign_view.least_height

// Whether there's a tip, and `show` has room for it as far as the end of its rule's name. A row
// that's cut off loses its last column to an ellipsis.
pub fn is_tip_readable(app: App, columns: Size, rows: Size) -> Bool {
  tip = app.tip() else return false
  rows > rows_above_tip and columns > tip_start(tip.changes()[0]).char_count()
}

fn tip_text(tip: Suggestion) -> Text {
  changes = tip.changes()
  start = tip_start(changes[0])
  if tip.has_several_changes() {
    "{start} and {changes.size - 1} more {saving(tip)}. v view"
  } else {
    "{start} {saving(tip)}. y approve  v view"
  }
}

fn tip_start(change: Change) -> Text { "Tip: {period_text(change.when())} → {change.to.heading()}" }

fn bottom_row(app: App, notice: Notice?) {
  if notice is some(why) {
    ui.label(notice_text(why), style: alarm)
  } else if app.cursor.is_selecting() {
    ui.label("Selected {period_text(app.cursor.selection())}. Paint it, or Esc to cancel.")
  } else {
    ui.label(
      "Arrows move  +/- minute  Space select  u undo  PgUp/Dn scroll  s save  q quit",
      style: dim,
    )
  }
}

table notice_text(notice: Notice) -> Str {
  :refused(:no_limit_chosen)   => "Nothing painted: choose a limit with t, and then press w."
  :refused(:nothing_to_exempt) => "Nothing changed: only paid and time-limited hours can exempt permits."
  :refused(:tip_has_more)      => "Nothing changed: the tip has more changes than it shows. Press v to see them."
  :tip_is_unread               => "Tip not taken: wait a second to read it, and then press y."
}
