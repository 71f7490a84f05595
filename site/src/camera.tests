import math { tau }

type SolidRadius = Int where 10_000 <= it <= 95_000

fn turned_by(degrees: Int) -> Camera {
  Camera { x: 0.0, y: 0.0, scale: 1.0, turn: F64(degrees).to_radians(), tilt: 0.3 }
}

test "at each mark, the outline is one face's alone" (first: SolidRadius, second: SolidRadius) {
  for (degrees, radius) in [(0, first), (90, second), (180, first), (270, second)] {
    expect turned_by(degrees).oval(Ring { first, second }).half_width.is_near(F64(radius), 1e-6)
  }
}

test "over a quarter turn, the outline only moves toward the other face" (
  first: SolidRadius,
  second: SolidRadius,
) {
  gaps = List.filled_by(91, degrees => {
    (turned_by(degrees).oval(Ring { first, second }).half_width - F64(second)).abs()
  })

  for degrees in 1..=90 { expect gaps[degrees] <= gaps[degrees - 1] + 1e-6 }
}

test "an oval is its ring's edge, projected point by point" (
  first: SolidRadius,
  second: SolidRadius,
  degrees: u16,
) {
  (camera, ring) = (turned_by(degrees), Ring { first, second })
  oval = camera.oval(ring)
  for step in 0..12 {
    angle = F64(step) * tau / 12.0
    (x, y) = camera.project(F64(first) * angle.cos(), F64(second) * angle.sin(), 0.0)
    seen = angle - camera.rightmost_angle(ring)
    expect x.is_near(seen.cos() * oval.half_width, 1e-3)
    expect y.is_near(seen.cos() * oval.skew + seen.sin() * oval.bulge, 1e-3)
  }
}
