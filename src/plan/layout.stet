// Where things go on the page, in pixels. The site is at the top, and the key and the close-ups are
// in columns below it.
pub const page_width = 1000.0
pub const margin = 20.0
pub const site_top = 64.0
pub const site_height = 640.0
pub const columns = 4
pub const column_width = 244.0
pub const panel_side = 228.0  // A close-up is drawn on a square panel.
