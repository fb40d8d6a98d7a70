// Shares out a candidate's posts among four rows, one for each wall, so that each is named once.
import ./candidates { Candidate }
import ./counting { once_if }
import ./geometry { distance }
import ./limits { Limits }
import ./outlines { Outline }
import ./ranking { is_sound }
import ./site { Hole }
import ./walls { are_in_order, is_on_wall }

// What one line of the report names: two corners, and the posts between them. A lost corner is
// none.
pub data Row { start: Size?, end: Size?, length: Int, between: List<Size> }

// A corner counts in the row that it starts, though it also ends the one before.
spec fn times_named(post: Size, rows: [Row]) -> Int {
  rows.sum(row => once_if(row.start == post) + row.between.count_of(post))
}

// A post that's near two walls goes with the first.
pub fn rows_of(holes: [Hole], limits: Limits, candidate: Candidate) -> List<Row> {
  spec corners = candidate.outline.corners()
  spec centers = candidate.outline.centers(holes)
  claim result.size == 4
  claim every at, row in result {
    row.start == corners[at] and row.end == corners[(at + 1) % 4]
  }

  claim every at, row in result { row.length == distance(centers[at], centers[(at + 1) % 4]) }
  claim every at, row in result {
    are_in_order(holes, centers[at], centers[(at + 1) % 4], row.between)
  }

  claim every at, row in result {
    every post: Size {
      belongs = is_on_wall(holes, limits, centers[at], centers[(at + 1) % 4], post)
        and not corners.has(post)
        and every above in 0..at {
          not is_on_wall(holes, limits, centers[above], centers[(above + 1) % 4], post)
        }

      row.between.count_of(post) == if belongs { candidate.posts.count_of(post) } else { 0 }
    }
  }

  all_walls = walls.of(holes, limits, candidate)
  prove every at in 0..4 {
    every post: Size {
      all_walls[at].posts.count_of(post)
        == if is_on_wall(holes, limits, centers[at], centers[(at + 1) % 4], post) {
          candidate.posts.count_of(post)
        } else {
          0
        }
    }
  }

  ends = candidate.outline.corners()
  var named = Set.of(ends.filter_map(corner => corner)), rows = List<Row>()
  for done, wall in all_walls {
    invariant rows.size == done
    invariant every post: Size {
      named.has(post) == (corners.has(post) or any at in 0..done { all_walls[at].posts.has(post) })
    }

    invariant every at, row in rows {
      row.start == corners[at]
        and row.end == corners[(at + 1) % 4]
        and row.length == distance(all_walls[at].start, all_walls[at].end)
        and are_in_order(holes, all_walls[at].start, all_walls[at].end, row.between)
    }

    // A row has those of its wall's posts that weren't named before it.
    invariant every at, row in rows {
      every post: Size {
        is_named = corners.has(post) or any above in 0..at { all_walls[above].posts.has(post) }
        row.between.count_of(post) == if is_named { 0 } else { all_walls[at].posts.count_of(post) }
      }
    }

    between = wall.posts.filter(post => not named.has(post))
    named.extend(between)
    length = distance(wall.start, wall.end)
    rows.push(Row { start: ends[done], end: ends[(done + 1) % 4], length, between })
  }

  rows
}

// For any candidate that the search can give, the rows name each of its posts once, and no other
// hole.
pub proof fn each_post_is_named_once(
  holes: [Hole],
  limits: Limits,
  candidate: Candidate,
  post: Size,
) {
  require is_sound(candidate, holes, limits)
  claim if rows_of(holes, limits, candidate) returns rows {
    times_named(post, rows) == once_if(candidate.posts.has(post))
  }

  Outline { a, b, c, d } = candidate.outline
  prove a != b and a != c and a != d and b != c and b != d and c != d
  prove candidate.posts.count_of(post) == once_if(candidate.posts.has(post))
  prove if candidate.posts.has(post) {
    [at_a, at_b, at_c, at_d] = candidate.outline.centers(holes)
    is_on_wall(holes, limits, at_a, at_b, post)
      or is_on_wall(holes, limits, at_b, at_c, post)
      or is_on_wall(holes, limits, at_c, at_d, post)
      or is_on_wall(holes, limits, at_d, at_a, post)
  }

  if rows_of(holes, limits, candidate) returns rows {
    prove rows == [rows[0], rows[1], rows[2], rows[3]]
    prove rows[0].start == a and rows[1].start == b and rows[2].start == c and rows[3].start == d
    prove candidate.outline.corners().has(post) == candidate.outline.has_corner(post)
    (first, second) = (rows[0].between.count_of(post), rows[1].between.count_of(post))
    (third, fourth) = (rows[2].between.count_of(post), rows[3].between.count_of(post))
    prove times_named(post, rows)
      == once_if(candidate.outline.has_corner(post)) + first + second + third + fourth
    prove first + second + third + fourth
      == once_if(candidate.posts.has(post) and not candidate.outline.has_corner(post))
  }
}
