// Draws the whole site, with every hole, and each listed candidate's floor with its rank on a
// badge.
import markup
import ../shortlist { Entry }
import ../site { Hole }
import ./layout { margin, page_width, site_height, site_top }
import ./palette { Palette }
import ./shapes { Pixel, cross, floor, ground, ink, posthole, px, soil }
import ./view { Extent, View }

// These are in pixels.
const padding = 40.0        // between the outermost holes and the ground's edge
const lift = 10.0           // how far the site is moved up, to clear the scale bar
const badge_spacing = 44.0  // two badges whose middles are this far apart are clear of each other

pub fn draw(holes: [Hole], listed: [Entry], palette: Palette) -> Html {
  width = page_width - 2.0 * margin
  lost_corners = listed.filter_map(entry => entry.candidate.outline.lost_corner(holes))
  extent = Extent.around(holes.map(hole => hole.center) + lost_corners)
  (across, down) = (width - 2.0 * padding, site_height - 2.0 * padding)
  view = View {
    extent,
    middle: Pixel { x: page_width / 2.0, y: site_top + site_height / 2.0 - lift },
    scale: min(across / extent.width, down / extent.height),
  }

  var shapes: List<Html> = [ground(Pixel { x: margin, y: site_top }, width, site_height)]
  for entry in reverse listed {
    corners = view.corners(holes, entry.candidate.outline)
    shapes.push(floor(corners, palette.color(entry.candidate.period)))
  }

  for hole in holes {
    color = palette.color(hole.period)
    shapes.push(posthole(hole, view.place(hole.center), radius: 4.0, fill: color, rim: soil))
  }

  var taken = List<Pixel>()
  for entry in listed {
    spot = badge_spot(view.corners(holes, entry.candidate.outline), taken)
    taken.push(spot)
    shapes.push(badge(entry.rank, spot, palette.color(entry.candidate.period)))
  }

  // These come last, so that no hole or badge hides one.
  for corner in lost_corners { shapes.push(cross(view.place(corner))) }
  "{shapes}{scale_and_north(view.scale)}"
}

// Candidates often have nearly the same floor, so this tries spots on the way from its middle to
// each corner, and takes the first that's clear of other badges, or else the clearest.
fn badge_spot(corners: [Pixel], taken: [Pixel]) -> Pixel {
  x = corners.sum(corner => corner.x) / 4.0
  y = corners.sum(corner => corner.y) / 4.0
  spots = [0.0, 0.35, 0.7].flat_map(share => {
    corners.map(corner => Pixel { x: x + (corner.x - x) * share, y: y + (corner.y - y) * share })
  })

  clearest = spots.min_by(spot => {
    taken.sum(other => max(badge_spacing - (other.x - spot.x).hypot(other.y - spot.y), 0.0))
  })

  clearest else panic("a floor has corners")
}

fn badge(rank: Size, spot: Pixel, color: Str) -> Html {
  width = 18.0 + 8.0 * F64("{rank}".size)
  """
    <rect x="{px(spot.x - width / 2.0)}" y="{px(spot.y - 9.0)}" width="{px(width)}" height="18"
      rx="9" fill="white" fill-opacity="0.85" stroke="{color}"/>
    <text x="{px(spot.x)}" y="{px(spot.y + 4.5)}" text-anchor="middle">#{rank}</text>

    """
}

// The bar is 1, 2 or 5 times a power of ten, and from 80 to 200 pixels long.
fn scale_and_north(scale: F64) -> Html {
  var power = 1
  while F64(power * 10) * scale <= 200.0 { power *= 10 }
  length = power * ([5, 2].first_where(times => F64(power * times) * scale <= 200.0) else 1)
  caption = if length < 100 { "{length} cm" } else { "{(length / 100).with_commas()} m" }
  (left, bottom) = (margin + 16.0, site_top + site_height - 14.0)
  right = left + F64(length) * scale
  arrow = px(page_width - margin - 18.0)
  """
    <path d="M{px(left)} {px(bottom - 6.0)} v6 H{px(right)} v-6" fill="none" stroke="{ink}"/>
    <text x="{px(right + 8.0)}" y="{px(bottom)}">{caption}</text>
    <path d="M{arrow} {px(site_top + 10.0)} l6 22 l-6 -5 l-6 5 z"/>
    <text x="{arrow}" y="{px(site_top + 48.0)}" text-anchor="middle">N</text>
    """
}
