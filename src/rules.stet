// The search's rules again, said of the survey itself: of its own ids, coordinates and periods.
// These join the claims of `site.locate` to those of `ranking.rank`. Nothing here runs.
part proofs/rules

import ./candidates { Candidate, are_different_periods }
import ./counting { once_if }
import ./damaged
import ./limits { Limits }
import ./outlines { Outline }
import ./ranking
import ./report { lost_corner_as_surveyed }
import ./site { Hole }
import ./survey { Record, has_distinct_ids }

spec fn dot(origin: Record, a: Record, b: Record) -> Int {
  (a.x - origin.x) * (b.x - origin.x) + (a.y - origin.y) * (b.y - origin.y)
}

spec fn cross(origin: Record, a: Record, b: Record) -> Int {
  (a.x - origin.x) * (b.y - origin.y) - (a.y - origin.y) * (b.x - origin.x)
}

// The wall from `a` to `b` meets the limits, and so does the left turn from there toward `c`.
spec fn is_wall_and_corner(limits: Limits, a: Record, b: Record, c: Record) -> Bool {
  opaque
  limits.min_wall * limits.min_wall <= dot(a, b, b) <= limits.max_wall * limits.max_wall
    and cross(b, c, a) > 0
    and 100 * dot(b, c, a).abs() <= limits.max_skew * cross(b, c, a)
}

spec fn is_on_wall(limits: Limits, start: Record, end: Record, post: Record) -> Bool {
  opaque
  aside = cross(start, end, post)
  0 <= dot(start, end, post) <= dot(start, end, end)
    and aside * aside <= limits.max_offset * limits.max_offset * dot(start, end, end)
}

// Four of the survey's holes, in counterclockwise order.
pub spec data Corners { a: Record, b: Record, c: Record, d: Record }

spec fn Corners.are_among(self, records: [Record]) -> Bool {
  records.has(@a) and records.has(@b) and records.has(@c) and records.has(@d)
}

spec fn Corners.are_named_by(self, outline: Outline, holes: [Hole]) -> Bool {
  outline.is_among(holes)
    and outline.a is some(start)
    and holes[start].id == @a.id
    and holes[outline.b].id == @b.id
    and holes[outline.c].id == @c.id
    and holes[outline.d].id == @d.id
}

// They meet the limits, mix no periods, and begin with the id that sorts first.
spec fn Corners.make_a_building(self, limits: Limits) -> Bool {
  periods = [@a.period, @b.period, @c.period, @d.period]
  is_wall_and_corner(limits, @a, @b, @c)
    and is_wall_and_corner(limits, @b, @c, @d)
    and is_wall_and_corner(limits, @c, @d, @a)
    and is_wall_and_corner(limits, @d, @a, @b)
    and (@a.id < @b.id and @a.id < @c.id and @a.id < @d.id)
    and every one in periods {
      every other in periods { not are_different_periods(one, other) }
    }
}

spec fn Corners.have_on_a_wall(self, limits: Limits, post: Record) -> Bool {
  is_on_wall(limits, @a, @b, post)
    or is_on_wall(limits, @b, @c, post)
    or is_on_wall(limits, @c, @d, post)
    or is_on_wall(limits, @d, @a, post)
}

// Any four holes of the survey are ranked once if they make a building, and otherwise never.
pub proof fn buildings_are_ranked_once(
  records: [Record],
  limits: Limits,
  lost_corners: Bool,
  corners: Corners,
) {
  require has_distinct_ids(records), corners.are_among(records)
  claim if site.locate(records) returns holes
      and ranking.rank(holes, limits, lost_corners) returns ranked {
    ranked.count(found => corners.are_named_by(found.outline, holes))
      == once_if(corners.make_a_building(limits))
  }

  if site.locate(records) returns holes
      and ranking.rank(holes, limits, lost_corners) returns ranked {
    ids_rise(records, holes)
    outline = outline_of(records, holes, corners)
    buildings_agree(records, holes, limits, corners, outline)
    count_same(
      ranked,
      found => corners.are_named_by(found.outline, holes),
      found => found.outline == outline,
    )
  }
}

// A candidate's posts name each hole of the survey that's on its walls and suits its period, once.
pub proof fn posts_are_counted_once(
  records: [Record],
  limits: Limits,
  lost_corners: Bool,
  corners: Corners,
  found: Candidate,
  record: Record,
) {
  require has_distinct_ids(records), corners.are_among(records), records.has(record)
  claim if site.locate(records) returns holes
      and ranking.rank(holes, limits, lost_corners) returns ranked
      and ranked.has(found)
      and corners.are_named_by(found.outline, holes) {
    found.posts.count(post => holes.get(post)?.id == record.id) == once_if(
      corners.have_on_a_wall(limits, record)
        and (record.period is none or record.period == found.period)
    )
  }

  if site.locate(records) returns holes
      and ranking.rank(holes, limits, lost_corners) returns ranked
      and ranked.has(found)
      and corners.are_named_by(found.outline, holes) {
    ids_rise(records, holes)
    prove found.outline == outline_of(records, holes, corners)
    index = index_of(records, holes, record)
    posts_agree(holes, limits, records[0], corners, found.outline, record, index)
    prove found.posts.count(post => holes.get(post)?.id == record.id) == found.posts.count_of(index)
  }
}

// A lost corner is at its neighbors' coordinates added together, less the middle one's.
pub proof fn lost_corner_is_placed(
  records: [Record],
  found: Candidate,
  before: Record,
  middle: Record,
  after: Record,
) {
  require has_distinct_ids(records), records.has(before), records.has(middle), records.has(after)
  claim if site.locate(records) returns holes
      and found.outline.a is none
      and found.outline.is_among(holes)
      and holes[found.outline.b].id == before.id
      and holes[found.outline.c].id == middle.id
      and holes[found.outline.d].id == after.id {
    lost_corner_as_surveyed(holes, site.origin_of(records), found) is some((x, y))
      and x == before.x + after.x - middle.x
      and y == before.y + after.y - middle.y
  }

  if site.locate(records) returns holes {
    ids_rise(records, holes)
    prove every record in [before, middle, after] {
      holes[index_of(records, holes, record)].stands_for(record, records[0])
    }
  }
}

// After a shift, `site.origin_is_ignored` gives the same holes, and so the same candidates.
pub proof fn lost_corner_moves_with_the_origin(
  records: [Record],
  shifted: [Record],
  east: i128,
  north: i128,
  found: Candidate,
) {
  require site.is_shifted(records, shifted, east, north)
  claim if site.locate(records) returns holes and found.outline.is_among(holes) {
    before = lost_corner_as_surveyed(holes, site.origin_of(records), found)
    after = lost_corner_as_surveyed(site.locate(shifted), site.origin_of(shifted), found)
    if found.outline.a is none {
      (before, after) is (some((x, y)), some((new_x, new_y)))
        and new_x == x + east
        and new_y == y + north
    } else {
      before is none and after is none
    }
  }

  site.origin_is_ignored(records, shifted, east, north)
}

// Nobody is sent to dig for a corner where the survey has a hole that could be it.
pub proof fn no_hole_stands_at_a_lost_corner(
  records: [Record],
  limits: Limits,
  found: Candidate,
  record: Record,
) {
  require records.has(record), found.outline.a is none
  require record.period is none or found.period is none or record.period == found.period
  claim if site.locate(records) returns holes
      and ranking.rank(holes, limits, lost_corners: true) returns ranked
      and ranked.has(found) {
    lost_corner_as_surveyed(holes, site.origin_of(records), found) is some((x, y))
      and (record.x - x) * (record.x - x) + (record.y - y) * (record.y - y)
        > limits.max_offset * limits.max_offset
  }

  if site.locate(records) returns holes
      and ranking.rank(holes, limits, lost_corners: true) returns ranked
      and ranked.has(found) {
    prove damaged.shows_a_loss(found, holes, limits)
    hole = holes.first_where(one => one.stands_for(record, records[0])) else return
    lost = found.outline.centers(holes)[0]
    prove not limits.is_within_offset(lost, hole.center)
    (x, y) = lost_corner_as_surveyed(holes, site.origin_of(records), found) else return
    prove record.x - x == hole.center.x - lost.x and record.y - y == hole.center.y - lost.y
  }
}
