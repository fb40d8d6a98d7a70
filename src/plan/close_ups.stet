// Draws each listed candidate on a panel of its own, with a title and a caption below.
import markup
import ../report
import ../shortlist { Entry }
import ../site { Hole }
import ./labels { Label }
import ./layout { Section, column_width, columns, most_lines, panel_side }
import ./lettering { line_height, paragraph, wrap }
import ./palette { Palette }
import ./shapes { Pixel, cross, floor, ground, posthole, px, soil }
import ./view { Extent, View }

// These are in pixels.
const row_height = 282.0
const padding = 26.0       // between the largest building and its panel's edge, for the labels
const hole_margin = 4.0    // a hole that's nearer than this to the edge is left out
const title_drop = 18.0    // from the panel down to the title's baseline
const caption_drop = 35.0  // and to the caption's first

// All that can be worked out before its place on the page is known. So `view` and `labels` measure
// from the panel's top left.
data CloseUp { entry: read Entry, view: View, caption: List<Text>, labels: List<Label> }

pub fn draw(holes: [Hole], listed: [Entry], palette: Palette, top: F64) -> Section {
  var section = Section { bottom: top }

  // They share one scale, so that the buildings' sizes can be compared.
  widest = listed.map(entry => extent_of(holes, entry).longer_side()).max() else return section
  scale = (panel_side - 2.0 * padding) / widest
  for entries in listed.chunks(columns) {
    var row = List<CloseUp>()
    for entry in entries { row.push(CloseUp.new(holes, entry, scale)) }

    // A caption in capitals can overrun its column, so notes go below all the captions of the row.
    caption_lines = most_lines(row, close_up => close_up.caption.size)
    note_lines = most_lines(row, close_up => close_up.labels.sum(label => label.note.size))
    section.add_row(row, row_height, caption_lines + note_lines, (close_up, origin) => {
      "{close_up.panel(holes, palette, origin)}{close_up.words(origin, caption_lines)}"
    })
  }

  section
}

fn extent_of(holes: [Hole], entry: Entry) -> Extent {
  var points = entry.candidate.posts.map(post => holes[post].center)
  points.extend(entry.candidate.outline.centers(holes))
  Extent.around(points)
}

fn CloseUp.new(holes: [Hole], entry: Entry, scale: F64) -> CloseUp {
  middle = Pixel { x: panel_side / 2.0, y: panel_side / 2.0 }
  view = View { extent: extent_of(holes, entry), middle, scale }
  CloseUp {
    entry,
    view,
    caption: wrap(report.size_and_period(holes, entry.candidate), column_width),
    labels: labels.at_corners(holes, entry.candidate.outline, view),
  }
}

// `origin` is the panel's top left on the page. The candidate's own posts are filled in.
fn CloseUp.panel(self, holes: [Hole], palette: Palette, origin: Pixel) -> List<Html> {
  candidate = @entry.candidate
  view = @view.moved_by(origin)
  var shapes: List<Html> = [
    ground(origin, panel_side, panel_side),
    floor(view.corners(holes, candidate.outline), palette.color(candidate.period)),
  ]

  for index, hole in holes {
    spot = view.place(hole.center)
    (right, down) = (spot.x - view.middle.x, spot.y - view.middle.y)
    if max(right.abs(), down.abs()) > panel_side / 2.0 - hole_margin { continue }
    color = palette.color(hole.period)
    shapes.push(
      if candidate.posts.has(index) {
        posthole(hole, spot, radius: 3.0, fill: color, rim: color)
      } else {
        posthole(hole, spot, radius: 1.8, fill: soil, rim: color)
      }
    )
  }

  if candidate.outline.lost_corner(holes) is some(lost) { shapes.push(cross(view.place(lost))) }
  shapes
}

// The title, the caption and the labels. The notes start below `caption_lines` lines of caption.
fn CloseUp.words(self, origin: Pixel, caption_lines: Int) -> List<Html> {
  bottom = origin.y + panel_side
  title = "#{@entry.rank}: {@entry.candidate.posts.size} posts"
  var shapes: List<Html> = [
    """
      <text x="{px(origin.x)}" y="{px(bottom + title_drop)}" font-weight="bold">{title}</text>
      {paragraph(@caption, Pixel { x: origin.x, y: bottom + caption_drop })}
      """,
  ]

  notes_top = bottom + caption_drop + F64(caption_lines) * line_height
  shapes.append(labels.draw(@labels, origin, notes_top))
  shapes
}
