// The shapes that several parts of the plan draw.
//
// Some of the plan's attributes have single quotes and some double. That means nothing, and no test
// relies on it, but changing one would change the bytes of every plan.
import markup
import ../site { Hole }

pub const ink = "#2b2722"
pub const soil = "#f6f1e7"

// It's measured right and down, from the page's top left unless a comment says otherwise.
pub data Pixel { x: F64, y: F64 }

pub fn Pixel.plus(self, other: Pixel) -> Pixel { Pixel { x: @x + other.x, y: @y + other.y } }

pub fn px(pixels: F64) -> Text { pixels.to_fixed(1) }

pub fn ground(corner: Pixel, width: F64, height: F64) -> Html {
  (x, y) = (px(corner.x), px(corner.y))
  "<rect x='{x}' y='{y}' width='{px(width)}' height='{px(height)}' fill='{soil}'/>\n"
}

pub fn floor(corners: [Pixel], color: Str) -> Html {
  points = corners.map(corner => "{px(corner.x)},{px(corner.y)}").join(" ")
  "<polygon points='{points}' fill='{color}' fill-opacity='0.07' stroke='{color}'/>\n"
}

// A browser shows the title when the pointer is over the hole.
pub fn posthole(hole: Hole, spot: Pixel, radius: F64, fill: Str, rim: Str) -> Html {
  (x, y, r) = (px(spot.x), px(spot.y), px(radius))
  title: Html = "<title>{hole.id}</title>"
  "<circle cx='{x}' cy='{y}' r='{r}' fill='{fill}' stroke='{rim}'>{title}</circle>\n"
}

// It marks a lost corner. No hole is drawn in ink, and its arms reach past one on the same spot.
pub fn cross(spot: Pixel) -> Html {
  arms = "M{px(spot.x)} {px(spot.y)} m-4 -4 l8 8 m0 -8 l-8 8"
  "<path d='{arms}' fill='none' stroke='{ink}' stroke-width='1.5'/>\n"
}
