// Labels a close-up's corners with their ids. If an id won't fit, a letter stands for it, and a
// note under the caption gives it in full. Places here are measured from the panel's top left.
import markup
import math { pi }
import printf
import ../outlines { Outline }
import ../site { Hole }
import ./layout { column_width, panel_side }
import ./lettering { characters_in, line_height, split_to_fit }
import ./shapes { Pixel, px }
import ./view { View }

// These are in pixels. Each character is allowed the font's size, which is room for a W.
const font_size = 10.0
const baseline_above = 6.0    // how far the baseline is above a northern corner
const baseline_below = 13.0   // and below a southern one
const usual_shift = 8.0       // how far a label's middle is outside its corner, if there's room
const max_shift = 24.0        // and the most that it may be, either way
const half_gap = 2.0          // half the space between the two labels of a wall
const corner_clearance = 4.5  // how far a label stops short of the wall's other corner
const wall_clearance = 4.0    // how far a wall may rise before its posts run through the label
const least_reach = 15.0      // how far past its corner a label may go, however steep the wall
const note_indent = 14.0      // for each line of a note after its first

// Each end of a wall keeps this much of the panel, so that an id of four characters fits.
const least_room = 4.0 * font_size + half_gap

// `spot` is the middle of the text's baseline. If the text is a letter that stands for an id,
// `note` has the lines that give it.
pub data Label { text: Text, spot: Pixel, note: List<Text> }

// A building's corners, counterclockwise, and how many steps on the other end of its north or south
// wall is.
table Quarter | is_west: Bool | is_north: Bool | steps_to_neighbor: Size {
  south_west  | true          | false          | 1
  south_east  | false         | false          | 3
  north_east  | false         | true           | 1
  north_west  | true          | true           | 3
}

pub fn at_corners(holes: [Hole], outline: Outline, view: View) -> List<Label> {
  corners = view.corners(holes, outline)
  names = outline.corners().map(corner => {
    if corner is some(hole) { printf.replace_control_chars(holes[hole].id) } else { "lost" }
  })

  // With eight, there's one for each corner that isn't also an id here.
  letters = "A B C D E F G H".words().filter(letter => not names.has(letter))
  var labels = List<Label>()
  for index, name in names {
    if spot_at_corner(corners, index, name) is some(spot) {
      labels.push(Label { text: name, spot, note: [] })
      continue
    }

    letter = letters[labels.count(label => not label.note.is_empty())]
    spot = spot_at_corner(corners, index, letter) else panic("each corner has room for a letter")
    var note = split_to_fit(name, column_width - width_of("{letter}: "), width_of)
    note[0] = "{letter}: {note[0]}"
    labels.push(Label { text: letter, spot, note })
  }

  labels
}

// `origin` is the panel's top left on the page, and the notes go from `notes_top` down.
pub fn draw(labels: [Label], origin: Pixel, notes_top: F64) -> List<Html> {
  var shapes = List<Html>(), y = notes_top
  for label in labels {
    shapes.push(small_text(label.text, origin.plus(label.spot), "middle"))
    for index, line in label.note {
      indent = if index == 0 { 0.0 } else { note_indent }
      shapes.push(small_text(line, Pixel { x: origin.x + indent, y }, "start"))
      y += line_height
    }
  }

  shapes
}

// Where the text goes, if it fits. The two northern corners are labeled above, and the southern two
// below, each on its own side of their wall's middle. So no two labels meet.
fn spot_at_corner(corners: [Pixel], index: Size, text: Str) -> Pixel? {
  quarter = Quarter.all[(index - south_west_corner(corners)).floor_mod(4)]
  (corner, neighbor) = (corners[index], corners[(index + quarter.steps_to_neighbor) % 4])
  rise = if quarter.is_north { corner.y - neighbor.y } else { neighbor.y - corner.y }
  width = width_of(text)
  x = if quarter.is_west {
    try middle_from_edge(corner.x, neighbor.x, rise, width)
  } else {
    panel_side - try middle_from_edge(panel_side - corner.x, panel_side - neighbor.x, rise, width)
  }

  Pixel {
    x,
    y: if quarter.is_north { corner.y - baseline_above } else { corner.y + baseline_below },
  }
}

// It's the one from which the walls best run east, north, west and south, judged by their worst.
fn south_west_corner(corners: [Pixel]) -> Size {
  scores = List.filled_by(4, first => {
    var worst = 1.0
    for turn in 0..4 {
      (start, end) = (corners[(first + turn) % 4], corners[(first + turn + 1) % 4])
      heading = (start.y - end.y).atan2(end.x - start.x)
      worst = min(worst, (heading - F64(turn) * pi / 2.0).cos())
    }

    worst
  })

  scores.find_max_by(score => score) else panic("there are four")
}

// How far a label's middle is from the panel's edge, on its corner's side. `corner` and `neighbor`
// are how far the wall's ends are, and `rise` is how far it slopes toward the label.
fn middle_from_edge(corner: F64, neighbor: F64, rise: F64, width: F64) -> F64? {
  // The two labels part at the wall's middle, unless that's too near an edge.
  var limit = ((corner + neighbor) / 2.0).clamp(least_room, panel_side - least_room) - half_gap

  // It stops short of the other corner, and before the wall and its posts run through it.
  limit = min(limit, neighbor - corner_clearance)
  if rise > wall_clearance {
    limit = min(limit, corner + max((neighbor - corner) * wall_clearance / rise, least_reach))
  }

  // It has to stay near its corner, even if the font is much narrower than the allowance.
  least = max(width / 2.0, corner - max_shift)
  most = min(limit - width / 2.0, corner + max_shift)
  if least <= most { (corner - usual_shift).clamp(least, most) } else { none }
}

fn small_text(text: Str, spot: Pixel, anchor: Str) -> Html {
  (x, y) = (px(spot.x), px(spot.y))
  "<text x='{x}' y='{y}' font-size='{font_size}' text-anchor='{anchor}'>{text}</text>\n"
}

fn width_of(text: Str) -> F64 { characters_in(text) * font_size }
