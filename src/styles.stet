// What the parts of the screen have in common.
import extra/tui { Style }

pub const bold = Style { bold: true }
pub const dim = Style { dim: true }
pub const alarm = Style { color: :red, bold: true }
