// What the parts of the screen have in common.
import extra/term_ui as ui
import extra/tui { Style }

pub const bold = Style { bold: true }
pub const dim = Style { dim: true }
pub const alarm = Style { color: :red, bold: true }
pub const highlight = Style { color: :yellow, bold: true }

pub fn heading(title: Str) {
  ui.row(gap: 1, () => {
    ui.label(title, style: Style { color: :cyan, bold: true })
    ui.canvas(height: :fixed(1), (edit frame) => frame.put(0, 0, "─".repeat(frame.columns), dim))
  })
}
