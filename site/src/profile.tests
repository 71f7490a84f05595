import ./face { Dial }

fn foremost(face: Face) -> Point {
  profile = profile_of(face)
  List.filled_by(row_count, row => profile.point(row)).min_by(point => point.back)
    else panic("a profile has rows")
}

test "an average face leads with the tip of its nose" {
  tip = foremost(Face {})
  expect 36.0 < tip.back < 42.0 and 488.0 < tip.down < 520.0
}

test "the nose's dials move its tip forward and upward" {
  tip = foremost(Face {})
  expect foremost(Face { nose_length: 50 }).back.is_near(tip.back - 35.0, 1.0)
  expect foremost(Face { nose_height: 50 }).down.is_near(tip.down - 20.0, 1.0)
}

test "a profile runs from the throat up to the top of the forehead" {
  profile = profile_of(Face { throat: 30, forehead: -20 })
  expect profile.point(0).back.is_near(226.0, 2.0)
  expect profile.point(row_count - 1).back.is_near(295.0, 2.0)
}

test "the chin's dials leave the nose and the brow alone" {
  changed = profile_of(Face { chin_jut: 50, chin_height: -50, throat: 50 })
  expect changed.depths[170..] == profile_of(Face {}).depths[170..]
}

test "the faces that reach furthest stay inside the frame" {
  setting = each(-50, 50)
  var face = Face {}
  for dial in Dial.all { face.set(dial, setting) }
  expect profile_of(face).depths.all(depth => 0 < depth < 33_000)
}

test "every dial changes every face" (face: Face, dial: Dial) {
  var low = copy face, high = copy face
  low.set(dial, -50)
  high.set(dial, 50)
  expect profile_of(low) != profile_of(high)
}

// Each case has a row that comes forward, and the rows outside which nothing may move. A feature
// that rises comes forward just above where it was.
test "turning a dial up brings its own feature forward, and leaves the rest of the face alone" {
  (dial, row, lowest, highest) = each(
    (Dial.forehead, 400, 270, 450),
    (Dial.brow_ridge, 300, 245, 430),
    (Dial.brow_height, 330, 205, 430),
    (Dial.nose_root, 275, 205, 330),
    (Dial.nose_bridge, 235, 185, 305),
    (Dial.nose_length, 198, 155, 305),
    (Dial.nose_height, 220, 130, 305),
    (Dial.nose_tilt, 215, 155, 280),
    (Dial.upper_lip, 146, 110, 185),
    (Dial.lower_lip, 118, 45, 150),
    (Dial.mouth_height, 157, 45, 185),
    (Dial.chin_jut, 60, 15, 130),
    (Dial.chin_height, 80, 0, 120),
    (Dial.throat, 10, 0, 75),
  )
  var face = Face {}
  face.set(dial, 50)
  (turned, even) = (profile_of(face), profile_of(Face {}))
  expect turned.point(row).back < even.point(row).back - 2.0
  expect turned.depths[..lowest] == even.depths[..lowest]
  expect turned.depths[highest..] == even.depths[highest..]
}

// Doubling a polygon's corners and averaging neighbors three times brings it nearer to its cubic
// B-spline. That shares no formula with `curve_point`.
fn subdivided(pegs: [Peg]) -> List<Point> {
  padded = List.filled(3, pegs[0]) + pegs + List.filled(3, pegs[pegs.size - 1])
  var points = padded.map(peg => Point { back: F64(peg.back), down: F64(peg.down) })
  for _ in 0..6 {
    points = midpoints(midpoints(midpoints(points.flat_map(point => [point, point]))))
  }

  points
}

fn midpoints(points: [Point]) -> List<Point> {
  List.filled_by(points.size - 1, i => Point {
    back: (points[i].back + points[i + 1].back) / 2.0,
    down: (points[i].down + points[i + 1].down) / 2.0,
  })
}

test "every row of a profile is on the curve that its pegs give" (face: Face) {
  curve = subdivided(pegs_of(face))
  var next = curve.size - 1
  for row, depth in profile_of(face).depths {
    down = F64(899 - 2 * row)
    while curve[next - 1].down >= down { next -= 1 }
    (above, below) = (curve[next - 1], curve[next])
    back = above.back + (below.back - above.back) * (down - above.down) / (below.down - above.down)
    expect (F64(depth) / 100.0).is_near(back, 0.05)
  }
}
