// Draws the site as SVG, and below it a close-up of each listed candidate. Nothing here decides
// anything, so it's the only module that uses floats.
import markup
import ./plan/close_ups
import ./plan/key
import ./plan/layout { margin, page_width, site_height, site_top }
import ./plan/palette { Palette }
import ./plan/shapes { Pixel, cross, floor, ground, ink, posthole, px, soil }
import ./plan/view { Extent, View }
import ./report { Tally }
import ./shortlist { Entry }
import ./site { Hole }

pub fn draw(holes: [Hole], tally: Tally, listed: [Entry]) -> Text {
  palette = Palette.of(holes)
  has_cross = listed.any(entry => entry.candidate.outline.has_lost_corner())
  key_rows = key.draw(palette, has_cross, top: site_top + site_height + margin)
  panels = close_ups.draw(holes, listed, palette, top: key_rows.bottom)
  height = panels.bottom
  page: Html = """
    <svg xmlns="http://www.w3.org/2000/svg" viewBox="0 0 {px(page_width)} {px(height)}"
      font-family="sans-serif" font-size="13" fill="{ink}">
    <rect width="{px(page_width)}" height="{px(height)}" fill="white"/>
    <text x="{px(margin)}" y="32" font-size="20">Buildings among the postholes</text>
    <text x="{px(margin)}" y="52">{report.headline(holes, tally, listed)}</text>
    {whole_site(holes, listed, palette)}
    {key_rows.shapes}
    {panels.shapes}
    </svg>

    """
  page.xml()
}

fn whole_site(holes: [Hole], listed: [Entry], palette: Palette) -> Html {
  width = page_width - 2.0 * margin
  lost_corners = listed.filter_map(entry => entry.candidate.outline.lost_corner(holes))
  extent = Extent.around(holes.map(hole => hole.center) + lost_corners)
  view = View {
    extent,
    middle: Pixel { x: page_width / 2.0, y: site_top + site_height / 2.0 - 10.0 },
    scale: min((width - 80.0) / extent.width, (site_height - 80.0) / extent.height),
  }

  var shapes: List<Html> = [ground(Pixel { x: margin, y: site_top }, width, site_height)]
  for entry in reverse listed {
    shapes.push(
      floor(view.corners(holes, entry.candidate.outline), palette.color(entry.candidate.period))
    )
  }

  for hole in holes {
    shapes.push(posthole(hole, view.place(hole.center), 4.0, palette.color(hole.period), soil))
  }

  var labeled = List<Pixel>()
  for entry in listed {
    spot = label_spot(view.corners(holes, entry.candidate.outline), labeled)
    labeled.push(spot)
    shapes.push(rank_label(entry.rank, spot, palette.color(entry.candidate.period)))
  }

  // These come last, so that no hole or label hides one.
  for corner in lost_corners { shapes.push(cross(view.place(corner))) }
  "{shapes}{scale_and_north(view.scale)}"
}

// Candidates often have nearly the same floor, so this tries spots on the way from its middle to
// each corner, and takes the first that's clear of other labels, or else the clearest.
fn label_spot(corners: [Pixel], labeled: [Pixel]) -> Pixel {
  x = corners.sum(corner => corner.x) / 4.0
  y = corners.sum(corner => corner.y) / 4.0
  spots = [0.0, 0.35, 0.7].flat_map(share => {
    corners.map(corner => Pixel { x: x + (corner.x - x) * share, y: y + (corner.y - y) * share })
  })

  clearest = spots.min_by(spot => {
    labeled.sum(label => max(44.0 - (label.x - spot.x).hypot(label.y - spot.y), 0.0))
  })

  clearest else panic("a floor has corners")
}

// The bar is 1, 2 or 5 times a power of ten, and from 80 to 200 pixels long.
fn scale_and_north(scale: F64) -> Html {
  var power = 1
  while F64(power * 10) * scale <= 200.0 { power *= 10 }
  length = power * ([5, 2].first_where(times => F64(power * times) * scale <= 200.0) else 1)
  caption = if length < 100 { "{length} cm" } else { "{(length / 100).with_commas()} m" }
  (left, bottom) = (margin + 16.0, site_top + site_height - 14.0)
  right = left + F64(length) * scale
  arrow = px(page_width - margin - 18.0)
  """
    <path d="M{px(left)} {px(bottom - 6.0)} v6 H{px(right)} v-6" fill="none" stroke="{ink}"/>
    <text x="{px(right + 8.0)}" y="{px(bottom)}">{caption}</text>
    <path d="M{arrow} {px(site_top + 10.0)} l6 22 l-6 -5 l-6 5 z"/>
    <text x="{arrow}" y="{px(site_top + 48.0)}" text-anchor="middle">N</text>
    """
}

fn rank_label(rank: Size, spot: Pixel, color: Str) -> Html {
  width = 18.0 + 8.0 * F64("{rank}".size)
  """
    <rect x="{px(spot.x - width / 2.0)}" y="{px(spot.y - 9.0)}" width="{px(width)}" height="18"
      rx="9" fill="white" fill-opacity="0.85" stroke="{color}"/>
    <text x="{px(spot.x)}" y="{px(spot.y + 4.5)}" text-anchor="middle">#{rank}</text>

    """
}
