// Sites that the tests of several modules use.
import ./geometry { Point }
import ./limits { Limits }
import ./site { Hole }

pub const usual = Limits { min_wall: 200, max_wall: 1000, max_skew: 10, max_offset: 20 }

pub fn holes_at(centers: [(Int, Int)]) -> List<Hole> {
  var holes = List<Hole>()
  for index, (x, y) in centers { holes.push(Hole { id: "h{index}", center: Point { x, y } }) }
  holes
}
