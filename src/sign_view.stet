// Shows a sign's lines, each beside the letter that its rule has on the grid.
import extra/term_ui as ui
import ./grid_view
import ./sign { Sign }
import ./styles { bold, dim, heading }
import ./wording

pub const least_height = 2  // its heading, and one line

pub fn show_heading(title: Str, sign: Sign) {
  heading("{title}: {sign.line_count().with_noun("line", "lines")}")
}

// It takes the rows that are left over, and scrolls if they are too few.
pub fn show_lines(sign: Sign) {
  if sign.line_count() == 0 {
    return ui.canvas(
      (edit frame) => frame.put(0, 0, "The curb is free all week, so it needs no sign.", dim)
    )
  }

  ui.scroll_list("sign", sign.line_count(), takes_focus: false, index => {
    line = sign.statements[index]
    (letter, style) = grid_view.look(line.rule)
    ui.row(gap: 1, () => {
      ui.label(" {letter} ", style: style, width: :fixed(3))
      ui.text(wording.statement_text(line), style: bold, width: :fill)
    })
  })
}
