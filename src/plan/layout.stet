// Where things go on the page, in pixels. The site is at the top, and the key and the close-ups are
// in columns below it.
import markup
import ./lettering { line_height }
import ./shapes { Pixel }

pub const page_width = 1000.0
pub const margin = 20.0
pub const site_top = 64.0
pub const site_height = 640.0
pub const columns = 4
pub const column_width = 244.0
pub const panel_side = 228.0  // A close-up is drawn on a square panel.

// Some rows of columns, and where the last one ends.
pub data Section { shapes: List<Html> = [], bottom: F64 }

// `draw` is given each cell and its place. `height` has room for one line of text, and the row
// grows to fit `lines`.
pub fn Section.add_row<T>(
  edit self,
  cells: [T],
  height: F64,
  lines: Int,
  draw: fn(T, Pixel) -> Html,
) {
  for column, cell in cells {
    @shapes.push(draw(cell, Pixel { x: margin + F64(column) * column_width, y: @bottom }))
  }

  @bottom += height + F64(lines - 1) * line_height
}

pub fn most_lines<T>(row: [T], lines_in: fn(T) -> Int) -> Int {
  row.map(lines_in).max() else panic("a row has a cell")
}
