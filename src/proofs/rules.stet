// Each record has one hole, and the limits say the same of both.
part of rules

// What `site.locate` claims, for a survey whose ids are distinct.
spec fn are_located(records: [Record], holes: [Hole]) -> Bool {
  (every record in records {
    any hole in holes { hole.stands_for(record, records[0]) }
  })
    and every later in 0..holes.size {
      every earlier in 0..later { holes[earlier].id < holes[later].id }
    }
}

proof fn ids_rise(records: [Record], holes: [Hole]) {
  require has_distinct_ids(records), site.locate(records) returns located and located == holes
  claim are_located(records, holes)

  prove every later in 0..holes.size {
    every earlier in 0..later { holes[earlier].id != holes[later].id }
  } by {
    id = holes[later].id
    count_join(holes[..later], holes[later..], hole => hole.id == id)
    count_range(holes[..later], hole => hole.id == id)  // So no earlier hole has that id.
  }
}

spec fn index_of(records: [Record], holes: [Hole], record: Record) -> Size {
  opaque

  require holes.size <= 1 << 48, are_located(records, holes), records.has(record)
  claim result < holes.size and holes[result].stands_for(record, records[0])
  claim every index, hole in holes { (hole.id == record.id) == (index == result) }

  holes.find_where(hole => hole.stands_for(record, records[0])) else 0
}

spec fn Corners.are_located_at(self, outline: Outline, holes: [Hole], first: Record) -> Bool {
  outline.is_among(holes)
    and outline.a is some(start)
    and holes[start].stands_for(@a, first)
    and holes[outline.b].stands_for(@b, first)
    and holes[outline.c].stands_for(@c, first)
    and holes[outline.d].stands_for(@d, first)
}

spec fn outline_of(records: [Record], holes: [Hole], corners: Corners) -> Outline {
  opaque

  require holes.size <= 1 << 48, are_located(records, holes), corners.are_among(records)
  claim corners.are_located_at(result, holes, records[0])
  claim every outline: Outline { corners.are_named_by(outline, holes) == (outline == result) }

  Outline {
    a: index_of(records, holes, corners.a),
    b: index_of(records, holes, corners.b),
    c: index_of(records, holes, corners.c),
    d: index_of(records, holes, corners.d),
  }
}

proof fn buildings_agree(
  records: [Record],
  holes: [Hole],
  limits: Limits,
  corners: Corners,
  outline: Outline,
) {
  require records.size > 0,
    are_located(records, holes),
    corners.are_located_at(outline, holes, records[0])
  claim ranking.is_four_hole_candidate(outline, holes, limits) == corners.make_a_building(limits)

  start = outline.a else return
  (a, b, c, d) = (holes[start], holes[outline.b], holes[outline.c], holes[outline.d])
  limits_agree(limits, records[0], (a, b, c), (corners.a, corners.b, corners.c))
  limits_agree(limits, records[0], (b, c, d), (corners.b, corners.c, corners.d))
  limits_agree(limits, records[0], (c, d, a), (corners.c, corners.d, corners.a))
  limits_agree(limits, records[0], (d, a, b), (corners.d, corners.a, corners.b))
  prove (start < outline.b) == (a.id < b.id)
  prove (start < outline.c) == (a.id < c.id)
  prove (start < outline.d) == (a.id < d.id)
}

proof fn posts_agree(
  holes: [Hole],
  limits: Limits,
  first: Record,
  corners: Corners,
  outline: Outline,
  record: Record,
  index: Size,
) {
  require corners.are_located_at(outline, holes, first),
    index < holes.size,
    holes[index].stands_for(record, first)
  claim candidates.is_along_walls(holes, limits, outline, index)
    == corners.have_on_a_wall(limits, record)

  start = outline.a else return
  (a, b, c, d) = (holes[start], holes[outline.b], holes[outline.c], holes[outline.d])
  limits_agree(limits, first, (a, b, holes[index]), (corners.a, corners.b, record))
  limits_agree(limits, first, (b, c, holes[index]), (corners.b, corners.c, record))
  limits_agree(limits, first, (c, d, holes[index]), (corners.c, corners.d, record))
  limits_agree(limits, first, (d, a, holes[index]), (corners.d, corners.a, record))
}

// The limits only depend on differences between coordinates.
proof fn limits_agree(
  limits: Limits,
  first: Record,
  holes: (Hole, Hole, Hole),
  records: (Record, Record, Record),
) {
  spec (a, b, c) = (records.0, records.1, records.2)
  spec (at_a, at_b, at_c) = (holes.0.center, holes.1.center, holes.2.center)

  require holes.0.stands_for(a, first), holes.1.stands_for(b, first), holes.2.stands_for(c, first)

  claim is_wall_and_corner(limits, a, b, c)
    == (limits.is_met_by_wall(at_a, at_b) and limits.is_met_by_corner(at_a, at_b, at_c))
  claim is_on_wall(limits, a, b, c) == limits.is_met_by_post(at_a, at_b, at_c)

  prove cross(a, b, c)
    == (at_b.x - at_a.x) * (at_c.y - at_a.y) - (at_b.y - at_a.y) * (at_c.x - at_a.x)
  prove dot(a, b, c)
    == (at_b.x - at_a.x) * (at_c.x - at_a.x) + (at_b.y - at_a.y) * (at_c.y - at_a.y)
}
