import ./limits { Skew }
import ./model { Building }
import ./samples { Spot, grid_limits, holes_at, survey_with, usual }
import ./survey { Record }

test "more posts come first, then squarer corners, and then earlier holes" {
  var centers = List<(Int, Int)>()
  for (x, lean) in [(0, 10), (5000, 0), (10_000, 0), (15_000, 20)] {
    centers.extend([(x, 0), (x + 400, 0), (x + 400 + lean, 300), (x, 300)])
  }

  centers.push((15_200, 0))
  expect rank(holes_at(centers), usual).map(found => found.outline.a) == [12, 4, 8, 0]
}

test "among as many posts, four corners come before three, however much squarer those are" {
  damaged: List<(Int, Int)> = [(600, 0), (600, 400), (0, 400), (250, 0), (0, 150)]
  holes = holes_at(damaged + [(5000, 0), (5400, 0), (5410, 300), (5000, 300), (5170, 0)])
  expect rank(holes, usual, lost_corners: true).map(found => found.outline)
    == [Outline { a: 5, b: 6, c: 7, d: 8 }, Outline { a: none, b: 0, c: 1, d: 2 }]
}

test "looking for lost corners only adds candidates" (spots: List<Spot>, max_skew: Skew) {
  (holes, limits) = (site.locate(survey_with(spots)), grid_limits(max_skew))
  expect rank(holes, limits, lost_corners: true).filter(found => found.outline.a is not none)
    == rank(holes, limits)
}

test "shifting, turning or reordering a survey changes no ranking" (
  spots: List<Spot>,
  max_skew: Skew,
  east: i32,
  north: i32,
) {
  records = survey_with(spots)
  limits = grid_limits(max_skew)
  expected = rank(site.locate(records), limits)
  with_damaged = rank(site.locate(records), limits, lost_corners: true)
  shifted = records.map(hole => Record { ..hole, x: hole.x + east, y: hole.y + north })
  turned = records.map(hole => Record { ..hole, x: -hole.y, y: hole.x })
  for changed in [shifted, turned, records.reversed()] {
    expect rank(site.locate(changed), limits) == expected
    expect rank(site.locate(changed), limits, lost_corners: true) == with_damaged
  }
}

// Expects the model's corners, posts, periods and skews, in the model's order.
fn check_against_model(records: [Record], limits: Limits) {
  holes = site.locate(records)
  surveyed = holes.map(
    hole => copy records.first_where(record => record.id == hole.id)
      else panic("no hole is made up")
  )
  for lost_corners in [false, true] {
    ranked = rank(holes, limits, lost_corners).map(found => {
      spot = found.outline.centers(holes)[0]
      lost = Record { id: model.lost_id, x: records[0].x + spot.x, y: records[0].y + spot.y }
      Building {
        corners: found.outline.corners()
          .map(corner => corner.map(hole => surveyed[hole]) else lost),
        posts: found.posts.map(post => surveyed[post]),
        period: found.period,
        skew: found.skew,
      }
    })

    expect ranked.size >= 3
    expect ranked == model.rank(records, limits, lost_corners)
  }
}

test "matches a search of every three or four holes" (spots: List<Spot>, max_skew: Skew) {
  check_against_model(survey_with(spots), grid_limits(max_skew))
}

// Generated sites seldom have periods that tie, so this tries every dating of one wall's holes.
test "matches that search however the holes of a wall are dated" {
  var records = survey_with([])
  for y in [4, 8, 12, 16] {
    period: Text? = each(none, "Saxon", "Roman", "medieval")
    records.push(Record { id: "post {y}", x: 0, y, period })
  }

  records[0].period = each(none, "Saxon")
  check_against_model(records, grid_limits(0))
}

test "matches that search when only a later corner's id can break a tie" {
  // Each hole is recut, and h10 to h15 sort between h1 and h2.
  records = survey_with([])
  recut = records.map(hole => Record { ..hole, id: hole.id.replace("h", "h1") })
  check_against_model(recut.reversed() + records, grid_limits(0))
}
