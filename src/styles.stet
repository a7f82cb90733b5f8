// The styles that the pages share.
import extra/tui { Style }

pub const plain = Style {}
pub const heading = Style { bold: true }
pub const muted = Style { dim: true }
pub const good = Style { color: :green }
pub const bad = Style { color: :red }
pub const notice = Style { color: :yellow }
pub const special = Style { color: :cyan }
pub const current_tab = Style { color: :cyan, bold: true, underline: true }
