// The top row, which names the file and says whether it's saved, or why it couldn't be.
import io
import unicode
import extra/term_ui as ui
import extra/tui { Style }
import ./document { Document }
import ./styles { alarm, bold }

pub const height = 1

pub fn show(document: Document) {
  name = document.path.display()
  match document.not_saved {
    none => row_with_name("Curb sign ({status(document)}): ", name, "", bold)
    some(:failed(error)) => show_failure(error.path, after_name(error))
    some(:not_a_sign) => show_failure(name, " now holds something that isn't a sign")
    some(:another_sign(_)) => ui.label(
      "NOT SAVED: the file now holds another sign. Press s again to replace it",
      style: alarm,
    )
  }
}

fn status(document: Document) -> Str {
  if document.has_unsaved_changes() { return "unsaved changes" }
  if document.saved is none { "new" } else { "saved" }
}

fn show_failure(name: Str, after: Str) { row_with_name("NOT SAVED: ", name, after, alarm) }

// Returns what follows the path in the error's text, such as ": the disk is full". The name has to
// be kept apart, so that it can lose its front. A reason has no words but those in an io.Error's
// text, so this takes the text of one whose path is blank.
fn after_name(error: io.Error) -> Text { io.Error { ..error, path: "" }.unquoted() }

fn row_with_name(before: Str, name: Str, after: Str, style: Style) {
  ui.with_size(height: :fixed(height), (columns, _) => {
    ui.label(fitted(before, name, after, columns), style: style)
  })
}

// The name loses as much of its front as it must. `unicode.truncate_start` won't do, since it gives
// no width to a tab or a control character, and a label does.
fn fitted(before: Str, name: Str, after: Str, columns: Size) -> Text {
  whole = "{before}{name}{after}"
  if tui.display_width(whole) <= columns { return whole }

  var kept = ""
  for character in reverse unicode.graphemes(name).list() {
    if tui.display_width("{before}…{character}{kept}{after}") > columns { break }
    kept.insert(0, character)
  }

  "{before}…{kept}{after}"
}
