// The styles that the screens share. Words always say the same as a color does.
import extra/tui { Style }

pub const plain = Style {}
pub const strong = Style { bold: true }
pub const muted = Style { dim: true }
pub const good = Style { color: :green }
pub const pending = Style { color: :yellow }
pub const bad = Style { color: :red, bold: true }
