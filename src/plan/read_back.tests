// Reads a plan back, for tests. It shares no code or sizes with the drawing, and doesn't mind how
// an attribute is quoted.
import unicode

const site_bottom = 704.0

pub data Place { x: F64, y: F64 }
pub data Area { left: F64, top: F64, right: F64, bottom: F64 }

// One line of text. The small print is the corners' labels, and the ids under the captions.
pub data Writing { text: Text, anchor: Place, area: Area, is_small: Bool }

// `at_corners` is the small print on the ground, and `below` is what's under the caption.
pub data CloseUp {
  ground: Area,
  corners: List<Place>,
  at_corners: List<Writing>,
  below: List<Writing>,
}

// An opening tag, and the text from there to the next tag.
data Element { name: Text, attributes: Text, content: Text }

pub fn page_height(svg: Str) -> F64 {
  page = elements_in(svg).first_where(element => element.name == "rect") else panic("it's empty")
  page.number("height")
}

pub fn writing_in(svg: Str) -> List<Writing> {
  elements_in(svg).filter_map(element => element.writing())
}

// The lines of the key, and of the close-ups' titles and captions.
pub fn key_and_captions(svg: Str) -> List<Writing> {
  writing_in(svg).filter(line => line.anchor.y >= site_bottom and not line.is_small)
}

// The key's swatches and the close-ups' ground.
pub fn boxes_below_site(svg: Str) -> List<Area> {
  elements_in(svg).filter_map(element => element.box_below_site())
}

// The middle of each cross, in the order of the site, the key and the close-ups. No other path has
// a width of its own.
pub fn crosses_in(svg: Str) -> List<Place> {
  elements_in(svg).filter_map(element => {
    if element.name != "path" or element.get("stroke-width") is none { return none }
    place_in((try element.get("d")).trim_prefix("M"), " ")
  })
}

pub fn floors_in(svg: Str) -> List<List<Place>> {
  elements_in(svg).filter_map(element => element.floor())
}

// The ids of the holes that are filled in, in one close-up after another.
pub fn posts_drawn(svg: Str) -> List<Text> {
  elements = elements_in(svg)
  var ids = List<Text>()
  for at, element in elements {
    if element.name == "circle" and element.get("r") == "3.0" { ids.push(elements[at + 1].content) }
  }

  ids
}

// Each begins with its ground, which is the only box below the site that's larger than a swatch.
pub fn close_ups_in(svg: Str) -> List<CloseUp> {
  var found = List<CloseUp>()
  for element in elements_in(svg) {
    if element.box_below_site() is some(ground) and ground.right - ground.left > 100.0 {
      found.push(CloseUp { ground, corners: [], at_corners: [], below: [] })
    }

    if found.is_empty() { continue }
    edit current = found[found.size - 1]
    if element.floor() is some(corners) { current.corners = corners }
    if element.writing() is some(line) and line.is_small {
      if line.area.top < current.ground.bottom {
        current.at_corners.push(line)
      } else {
        current.below.push(line)
      }
    }
  }

  found
}

// What a reader takes a corner's label to mean. An id under the caption goes on in indented lines.
pub fn CloseUp.reading(self, label: Writing) -> Text {
  found =
    @below.find_where(line => line.area.left == @ground.left and line.text.cut(':').0 == label.text)
  at = found else return label.text
  var id: Text = @below[at].text.trim_prefix("{label.text}: ")
  for line in @below[at + 1..] {
    if line.area.left == @ground.left { break }
    id.add(line.text)
  }

  id
}

pub fn Place.distance_to(self, other: Place) -> F64 { (@x - other.x).hypot(@y - other.y) }

pub fn Area.distance_to(self, spot: Place) -> F64 {
  spot.distance_to(Place { x: spot.x.clamp(@left, @right), y: spot.y.clamp(@top, @bottom) })
}

pub fn Area.overlaps(self, other: Area) -> Bool {
  max(@left, other.left) < min(@right, other.right)
    and max(@top, other.top) < min(@bottom, other.bottom)
}

pub fn Area.has_room_at(self, spot: Place) -> Bool {
  @left + 10.0 <= spot.x <= @right - 10.0 and @top + 10.0 <= spot.y <= @bottom - 10.0
}

fn elements_in(svg: Str) -> List<Element> {
  svg.split('<').filter_map(piece => {
    (tag, some(content)) = piece.cut('>') else return none
    if tag.starts_with("/") { return none }
    Element { name: tag.cut(' ').0, attributes: tag.replace("'", "\""), content }
  })
}

fn Element.get(self, name: Str) -> Str? { (try @attributes.cut_text(" {name}=\"").1).cut('"').0 }

fn Element.number(self, name: Str) -> F64 {
  @get(name)?.to_float() else panic("there's no number for {name} in {@attributes}")
}

// A character is allowed 7 units, or 10 in small print. A wide one, as in Chinese, counts twice.
fn Element.writing(self) -> Writing? {
  if @name != "text" { return none }
  is_small = @get("font-size") == "10"
  (allowance, above, below) = if is_small { (10.0, 9.0, 3.0) } else { (7.0, 12.0, 4.0) }
  width = allowance * F64(max(@content.char_count(), unicode.display_width(@content)))
  (x, y) = (@number("x"), @number("y"))
  left = if @get("text-anchor") == "middle" { x - width / 2.0 } else { x }
  area = Area { left, top: y - above, right: left + width, bottom: y + below }
  Writing { text: @content, anchor: Place { x, y }, area, is_small }
}

fn Element.box_below_site(self) -> Area? {
  if @name != "rect" or @get("y") is none or @number("y") < site_bottom { return none }
  (left, top) = (@number("x"), @number("y"))
  Area { left, top, right: left + @number("width"), bottom: top + @number("height") }
}

fn Element.floor(self) -> List<Place>? {
  if @name != "polygon" { return none }
  (try @get("points")).words().map(point => place_in(point, ","))
}

fn place_in(text: Str, separator: Str) -> Place {
  [some(x), some(y), ..] = text.split_text(separator).map(part => part.to_float()) else {
    panic("there's no place in {text}")
  }

  Place { x, y }
}
