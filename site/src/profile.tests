import ./face { Dial }

fn foremost(face: Face) -> Point {
  profile = profile_of(face)
  List.filled_by(row_count, row => profile.point(row)).min_by(point => point.back)
    else panic("a profile has rows")
}

test "an average face leads with the tip of its nose" {
  tip = foremost(Face {})
  expect 36.0 < tip.back < 42.0 and 488.0 < tip.down < 520.0
}

test "the nose's dials move its tip forward and upward" {
  tip = foremost(Face {})
  expect foremost(Face { nose_length: 50 }).back.is_near(tip.back - 35.0, 1.0)
  expect foremost(Face { nose_height: 50 }).down.is_near(tip.down - 20.0, 1.0)
}

test "a profile runs from the throat up to the top of the forehead" {
  profile = profile_of(Face { throat: 30, forehead: -20 })
  expect profile.point(0).back.is_near(226.0, 2.0)
  expect profile.point(row_count - 1).back.is_near(295.0, 2.0)
}

test "the chin's dials leave the nose and the brow alone" {
  changed = profile_of(Face { chin_jut: 50, chin_height: -50, throat: 50 })
  expect changed.depths[170..] == profile_of(Face {}).depths[170..]
}

test "every dial changes every face" (face: Face, dial: Dial) {
  var low = copy face, high = copy face
  low.set(dial, -50)
  high.set(dial, 50)
  expect profile_of(low) != profile_of(high)
}
