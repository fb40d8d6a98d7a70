// Turns places on the site, in centimeters, into places on the page.
import ../geometry { Point }
import ../outlines { Outline }
import ../site { Hole }
import ./shapes { Pixel }

// A box around some points, in centimeters.
pub data Extent { middle_x: F64, middle_y: F64, width: F64, height: F64 }

// Shows the middle of `extent` at `middle`, with north up. `scale` is pixels per centimeter.
pub data View { extent: Extent, middle: Pixel, scale: F64 }

// It's at least a meter each way, so that a lone hole or a row of them still has a scale.
pub fn Extent.around(points: [Point]) -> Extent {
  (xs, ys) = (points.map(point => point.x), points.map(point => point.y))
  (some(west), some(east), some(south), some(north)) =
    (xs.min(), xs.max(), ys.min(), ys.max()) else return Extent.around([Point { x: 0, y: 0 }])
  Extent {
    middle_x: F64(west + east) / 2.0,
    middle_y: F64(south + north) / 2.0,
    width: F64(max(east - west, 100)),
    height: F64(max(north - south, 100)),
  }
}

pub fn Extent.longer_side(self) -> F64 { max(@width, @height) }

pub fn View.place(self, point: Point) -> Pixel {
  Pixel {
    x: @middle.x + (F64(point.x) - @extent.middle_x) * @scale,
    y: @middle.y - (F64(point.y) - @extent.middle_y) * @scale,
  }
}

pub fn View.corners(self, holes: [Hole], outline: Outline) -> List<Pixel> {
  outline.centers(holes).map(corner => @place(corner))
}

pub fn View.moved_by(self, shift: Pixel) -> View { View { ..self, middle: shift.plus(@middle) } }
