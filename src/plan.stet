// Draws the site as SVG, and below it a close-up of each listed candidate. Nothing here decides
// anything, so it's the only module that uses floats.
import markup
import printf
import ./plan/labels
import ./plan/layout {
  column_width, columns, margin, page_width, panel_side, site_height, site_top,
}
import ./plan/lettering { line_height, paragraph, wrap }
import ./plan/palette { Palette }
import ./plan/shapes { Pixel, cross, floor, ground, ink, posthole, px, soil }
import ./plan/view { Extent, View }
import ./report { Tally }
import ./shortlist { Entry }
import ./site { Hole }

// These are in pixels.
const key_row_height = 22.0
const key_indent = 17.0
const panel_row_height = 282.0

// The corner of each cell, and where the last row ends.
data Grid { corners: List<Pixel>, bottom: F64 }

// Some shapes that span the page, and where they end.
data Section { shapes: List<Html>, bottom: F64 }

pub fn draw(holes: [Hole], tally: Tally, listed: [Entry]) -> Text {
  palette = Palette.of(holes)
  has_cross = listed.any(entry => entry.candidate.outline.has_lost_corner())
  key = key_to(palette, site_top + site_height + 20.0, has_cross)
  panels = close_ups(holes, listed, palette, key.bottom)
  height = panels.bottom
  page: Html = """
    <svg xmlns="http://www.w3.org/2000/svg" viewBox="0 0 {px(page_width)} {px(height)}"
      font-family="sans-serif" font-size="13" fill="{ink}">
    <rect width="{px(page_width)}" height="{px(height)}" fill="white"/>
    <text x="{px(margin)}" y="32" font-size="20">Buildings among the postholes</text>
    <text x="{px(margin)}" y="52">{report.headline(holes, tally, listed)}</text>
    {whole_site(holes, listed, palette)}
    {key.shapes}
    {panels.shapes}
    </svg>

    """
  page.xml()
}

fn whole_site(holes: [Hole], listed: [Entry], palette: Palette) -> Html {
  width = page_width - 2.0 * margin
  lost_corners = listed.filter_map(entry => entry.candidate.outline.lost_corner(holes))
  extent = Extent.around(holes.map(hole => hole.center) + lost_corners)
  view = View {
    extent,
    middle: Pixel { x: page_width / 2.0, y: site_top + site_height / 2.0 - 10.0 },
    scale: min((width - 80.0) / extent.width, (site_height - 80.0) / extent.height),
  }

  var shapes: List<Html> = [ground(Pixel { x: margin, y: site_top }, width, site_height)]
  for entry in reverse listed {
    shapes.push(
      floor(view.corners(holes, entry.candidate.outline), palette.color(entry.candidate.period))
    )
  }

  for hole in holes {
    shapes.push(posthole(hole, view.place(hole.center), 4.0, palette.color(hole.period), soil))
  }

  var labeled = List<Pixel>()
  for entry in listed {
    spot = label_spot(view.corners(holes, entry.candidate.outline), labeled)
    labeled.push(spot)
    shapes.push(rank_label(entry.rank, spot, palette.color(entry.candidate.period)))
  }

  // These come last, so that no hole or label hides one.
  for corner in lost_corners { shapes.push(cross(view.place(corner))) }
  "{shapes}{scale_and_north(view.scale)}"
}

// Candidates often have nearly the same floor, so this tries spots on the way from its middle to
// each corner, and takes the first that's clear of other labels, or else the clearest.
fn label_spot(corners: [Pixel], labeled: [Pixel]) -> Pixel {
  x = corners.sum(corner => corner.x) / 4.0
  y = corners.sum(corner => corner.y) / 4.0
  spots = [0.0, 0.35, 0.7].flat_map(share => {
    corners.map(corner => Pixel { x: x + (corner.x - x) * share, y: y + (corner.y - y) * share })
  })

  clearest = spots.min_by(spot => {
    labeled.sum(label => max(44.0 - (label.x - spot.x).hypot(label.y - spot.y), 0.0))
  })

  clearest else panic("a floor has corners")
}

// The close-ups share one scale, so that the buildings' sizes can be compared.
fn close_ups(holes: [Hole], listed: [Entry], palette: Palette, top: F64) -> Section {
  extents = listed.map(entry => {
    var points = entry.candidate.posts.map(post => holes[post].center)
    points.extend(entry.candidate.outline.centers(holes))
    Extent.around(points)
  })

  var widest = 0.0, shapes = List<Html>()
  for extent in extents { widest = max(widest, max(extent.width, extent.height)) }

  scale = (panel_side - 52.0) / widest
  middle = Pixel { x: panel_side / 2.0, y: panel_side / 2.0 }
  all_labels = List.filled_by(listed.size, index => {
    labels.at_corners(holes, listed[index].candidate.outline, View {
      extent: extents[index],
      middle,
      scale,
    })
  })

  captions = listed.map(entry => wrap(report.size_and_period(holes, entry.candidate), column_width))

  // A caption in capitals can overrun its column, so ids go below all the captions of their row.
  caption_lines = captions.chunks(columns).map(row => row.map(lines => lines.size).max() else 0)
  line_counts = List.filled_by(listed.size, index => {
    caption_lines[index / columns] + all_labels[index].sum(label => label.note.size)
  })

  grid = Grid.fitting(line_counts, top, panel_row_height)
  for index, entry in listed {
    corner = grid.corners[index]
    view = View { extent: extents[index], middle: corner.plus(middle), scale }
    shapes.push(ground(corner, panel_side, panel_side))
    shapes.append(close_up(holes, entry, palette, view))

    (x, y) = (px(corner.x), corner.y + panel_side)
    title = "#{entry.rank}: {entry.candidate.posts.size} posts"
    shapes.push("""
      <text x="{x}" y="{px(y + 18.0)}" font-weight="bold">{title}</text>
      {paragraph(captions[index], Pixel { x: corner.x, y: y + 35.0 })}
      """)

    notes_top = y + 35.0 + F64(caption_lines[index / columns]) * line_height
    shapes.append(labels.draw(all_labels[index], corner, notes_top))
  }

  Section { shapes, bottom: grid.bottom }
}

// The candidate's own posts are filled in.
fn close_up(holes: [Hole], entry: Entry, palette: Palette, view: View) -> List<Html> {
  var shapes: List<Html> = [
    floor(view.corners(holes, entry.candidate.outline), palette.color(entry.candidate.period)),
  ]
  for index, hole in holes {
    spot = view.place(hole.center)
    (right, down) = (spot.x - view.middle.x, spot.y - view.middle.y)
    if max(right.abs(), down.abs()) > panel_side / 2.0 - 4.0 { continue }
    color = palette.color(hole.period)
    is_post = entry.candidate.posts.has(index)
    shapes.push(
      if is_post {
        posthole(hole, spot, 3.0, color, color)
      } else {
        posthole(hole, spot, 1.8, soil, color)
      }
    )
  }

  if entry.candidate.outline.lost_corner(holes) is some(corner) {
    shapes.push(cross(view.place(corner)))
  }

  shapes
}

// The bar is 1, 2 or 5 times a power of ten, and from 80 to 200 pixels long.
fn scale_and_north(scale: F64) -> Html {
  var power = 1
  while F64(power * 10) * scale <= 200.0 { power *= 10 }
  length = power * ([5, 2].first_where(times => F64(power * times) * scale <= 200.0) else 1)
  caption = if length < 100 { "{length} cm" } else { "{(length / 100).with_commas()} m" }
  (left, bottom) = (margin + 16.0, site_top + site_height - 14.0)
  right = left + F64(length) * scale
  arrow = px(page_width - margin - 18.0)
  """
    <path d="M{px(left)} {px(bottom - 6.0)} v6 H{px(right)} v-6" fill="none" stroke="{ink}"/>
    <text x="{px(right + 8.0)}" y="{px(bottom)}">{caption}</text>
    <path d="M{arrow} {px(site_top + 10.0)} l6 22 l-6 -5 l-6 5 z"/>
    <text x="{arrow}" y="{px(site_top + 48.0)}" text-anchor="middle">N</text>
    """
}

fn rank_label(rank: Size, spot: Pixel, color: Str) -> Html {
  width = 18.0 + 8.0 * F64("{rank}".size)
  """
    <rect x="{px(spot.x - width / 2.0)}" y="{px(spot.y - 9.0)}" width="{px(width)}" height="18"
      rx="9" fill="white" fill-opacity="0.85" stroke="{color}"/>
    <text x="{px(spot.x)}" y="{px(spot.y + 4.5)}" text-anchor="middle">#{rank}</text>

    """
}

fn key_to(palette: Palette, top: F64, has_cross: Bool) -> Section {
  var names = palette.periods + ["undated"]
  if has_cross { names.push("lost corner (a guess)") }
  texts = names.map(name => wrap(printf.replace_control_chars(name), column_width - key_indent))
  grid = Grid.fitting(texts.map(lines => lines.size), top, key_row_height)
  shapes = List.filled_by(texts.size, index => {
    spot = grid.corners[index]
    symbol = if index <= palette.periods.size {
      swatch(spot, palette.color(palette.periods.get(index)))
    } else {
      cross(Pixel { x: spot.x + 5.5, y: spot.y - 4.5 })
    }

    key_item(spot, symbol, texts[index])
  })

  Section { shapes, bottom: grid.bottom }
}

fn swatch(spot: Pixel, color: Str) -> Html {
  "<rect x=\"{px(spot.x)}\" y=\"{px(spot.y - 10.0)}\" width=\"11\" height=\"11\" fill=\"{color}\"/>\n"
}

fn key_item(spot: Pixel, symbol: Html, name: [Text]) -> Html {
  "{symbol}{paragraph(name, Pixel { x: spot.x + key_indent, y: spot.y })}"
}

// Lays out a cell for each text. `row_height` has room for one line, and a row grows to fit the
// text with the most.
fn Grid.fitting(line_counts: [Int], top: F64, row_height: F64) -> Grid {
  var corners = List<Pixel>(), y = top
  for row in line_counts.chunks(columns) {
    var most_lines = 1
    for column, lines in row {
      corners.push(Pixel { x: margin + F64(column) * column_width, y })
      most_lines = max(most_lines, lines)
    }

    y += row_height + F64(most_lines - 1) * line_height
  }

  Grid { corners, bottom: y }
}
