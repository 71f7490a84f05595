fn stopped_at(angle: F64) -> Turntable {
  var wheel = Turntable(false)
  wheel.stop_at(angle)
  wheel
}

fn Turntable.run(edit self, seconds: Int) {
  for _ in 0..seconds * 50 { @advance(0.02) }
}

test "a spinning vase rests at each mark, seen straight on" {
  var wheel = Turntable(true), rests = List<F64>()
  for _ in 0..1200 {
    wheel.advance(0.02)
    if wheel.motion is :resting(_) and rests.last() != wheel.angle {
      expect wheel.tilt() == 0.0 and wheel.face_opacity() == 1.0
      rests.push(wheel.angle)
    }
  }

  expect rests == [0.0, 90.0, 180.0, 270.0, 0.0]
}

test "showing a side takes the short way to one of its marks" {
  (from, side, to) = each(
    (350.0, Side.first, 0.0),
    (100.0, Side.first, 180.0),
    (350.0, Side.second, 270.0),
    (10.0, Side.second, 90.0),
  )
  var wheel = stopped_at(from)
  wheel.spin()
  wheel.show(side)
  wheel.run(10)
  expect wheel.angle == to and wheel.nearest_side() == side and wheel.is_stopped()
}

test "asking for the same side at every frame doesn't hold the vase back" {
  var wheel = stopped_at(20.0)
  for _ in 0..40 {
    wheel.show(:second)
    wheel.advance(0.02)
  }

  expect wheel.angle == 90.0
}

test "a vase that's let go settles only if it's near a mark" {
  (from, to) = each((82.0, 90.0), (-5.0, 0.0), (60.0, 60.0))
  var wheel = stopped_at(from)
  wheel.let_go()
  wheel.run(1)
  expect wheel.angle == to
}

test "between the marks, the camera rises, and no face is shown that the outline doesn't have" {
  mark = each(0.0, 90.0, 180.0, 270.0)
  expect stopped_at(mark + 45.0).tilt() == 13.0
  for off in [-3.5, 3.5] { expect stopped_at(mark + off).face_opacity() == 0.5 }
  for off in 7..=83 {
    wheel = stopped_at(mark + F64(off))
    expect wheel.face_opacity() == 0.0 and wheel.tilt() > 0.0
  }
}
