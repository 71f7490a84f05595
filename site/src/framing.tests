import ./design { Design, Side }
import ./profile { profile_of }

type Move = drag(sevenths: i16) | let_go | spin | show(Side) | pass(hundredths: u8)

fn wheel_after(moves: [Move]) -> Turntable {
  var wheel = Turntable(true)
  for move in moves {
    match move {
      :drag(sevenths) => wheel.stop_at(wheel.angle + F64(sevenths) / 7.0)
      :let_go => wheel.let_go()
      :spin => wheel.spin()
      :show(side) => wheel.show(side)
      :pass(hundredths) => wheel.advance(F64(hundredths) / 100.0)
    }
  }

  wheel
}

// In this picture the vase is 1,000 pixels tall, so a pixel is a face's unit.
test "after any moves, turning to a person shows their own profile, straight on" (
  design: Design,
  moves: List<Move>,
  side: Side,
) {
  wheel = wheel_after(moves + [Move.show(side), :pass(100)])
  marks = if side == :first { [0.0, 180.0] } else { [90.0, 270.0] }
  expect wheel.is_stopped() and marks.has(wheel.angle)

  vase = design.vase()
  camera = camera_for(1250.0, 2000.0, vase, wheel)
  profile = profile_of(if side == :first { design.first.face } else { design.second.face })
  front =
    F64(design.proportions.spacing) + F64(side.shift_in(vase)) / F64(design.proportions.height_mm)
  for row in 0..450 {
    (oval, point) = (camera.oval(vase.rings[34 + row]), profile.point(row))
    expect oval.half_width.is_near(front + point.back, 0.011)
    expect oval.skew == 0.0 and oval.bulge == 0.0
    middle = (34.5 + F64(row)) * F64(vase.plan.proportions.level_height())
    expect camera.y_at(middle).is_near(472.0 + point.down, 1e-6)
  }
}
