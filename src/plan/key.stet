// Draws the key to the plan's colors, and to its cross.
import markup
import printf
import ./layout { Section, column_width, columns, most_lines }
import ./lettering { paragraph, wrap }
import ./palette { Palette }
import ./shapes { Pixel, cross, px }

// These are in pixels.
const row_height = 22.0
const name_indent = 17.0

type Symbol = swatch(color: Text) | cross

data Item { symbol: Symbol, name: List<Text> }

pub fn draw(palette: Palette, has_cross: Bool, top: F64) -> Section {
  var items = palette.periods.map(period => Item.new(:swatch(palette.color(period)), period))
  items.push(Item.new(:swatch(palette.color(none)), "undated"))
  if has_cross { items.push(Item.new(:cross, "lost corner (a guess)")) }

  var section = Section { bottom: top }
  for row in items.chunks(columns) {
    lines = most_lines(row, item => item.name.size)
    section.add_row(row, row_height, lines, (item, spot) => item.draw(spot))
  }

  section
}

fn Item.new(take symbol: Symbol, name: Str) -> Item {
  Item { symbol, name: wrap(printf.replace_control_chars(name), column_width - name_indent) }
}

// `spot` is at the column's left, on the name's first baseline.
fn Item.draw(self, spot: Pixel) -> Html {
  symbol = match @symbol {
    :swatch(color) => swatch(spot, color)
    :cross => cross(Pixel { x: spot.x + 5.5, y: spot.y - 4.5 })  // the middle of a swatch
  }

  "{symbol}{paragraph(@name, Pixel { x: spot.x + name_indent, y: spot.y })}"
}

fn swatch(spot: Pixel, color: Str) -> Html {
  "<rect x=\"{px(spot.x)}\" y=\"{px(spot.y - 10.0)}\" width=\"11\" height=\"11\" fill=\"{color}\"/>\n"
}
