test "a grip that's pulled to where it is changes nothing" (face: Face, grip: Grip) {
  expect grip.pulled_to(face, grip.place_on(face)) == face
}

test "every grip can be picked, on any face" (face: Face, grip: Grip) {
  expect grip_near(face, grip.place_on(face), 40.0) == grip
}

test "a grip follows the pointer in each direction that it has a dial for" {
  grip = each(Grip.all)
  start = grip.place_on(Face {})
  target = Point { back: start.back - 8.0, down: start.down + 8.0 }
  end = grip.place_on(grip.pulled_to(Face {}, target))
  expect grip.across is none or end.back.is_near(target.back, 1.0)
  expect grip.upward is none or end.down.is_near(target.down, 1.0)
}

test "a grip that's pulled too far stops at the ends of its own dials" {
  pulled = Grip.chin.pulled_to(Face {}, Point { back: -5000.0, down: 5000.0 })
  expect pulled == Face { chin_jut: 50, chin_height: -50 }
}

expect grip_near(Face {}, Point { back: 400.0, down: 400.0 }, 40.0) is none
expect Dial.all.all(dial => Grip.all.any(grip => grip.across == dial or grip.upward == dial))
