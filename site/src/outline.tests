import ./face { Face }
import ./profile { profile_of }

// A flat face, 200 units back in its frame, with a nose in one row.
fn spike(nose_depth: Depth) -> Profile {
  Profile { depths: List.filled_by(row_count, row => if row == 200 { nose_depth } else { 20_000 }) }
}

// In a vase of 200 mm, a unit is 0.2 mm, and so is a step of spacing.
test "faces with room between them stay where they were put" {
  outline = outline_of(spike(4000), Proportions { height_mm: 200, spacing: 50 }, [])
  expect outline.shift == 0 and outline.radii.min() == 18 * mm
  expect outline.radii[0] == 50 * mm
}

test "faces that pinch the neck step back, and keep their noses" {
  outline = outline_of(spike(1000), Proportions { height_mm: 200, spacing: 10 }, [])
  expect outline.shift == 6 * mm and outline.radii.min() == 10 * mm
  expect outline.radii[0] - outline.radii[200] == 38 * mm
}

test "a neck that's just wide enough is left alone" {
  expect outline_of(spike(0), Proportions { height_mm: 200, spacing: 50 }, []).shift == 0
  expect outline_of(spike(0), Proportions { height_mm: 200, spacing: 49 }, []).shift == 200
}

test "a face has the same shape at any spacing" (face: Face, proportions: Proportions) {
  profile = profile_of(face)
  spaced = outline_of(profile, proportions, []).radii
  pinched = outline_of(profile, Proportions { ..proportions, spacing: 0 }, []).radii
  expect spaced.map(radius => radius - spaced[0]) == pinched.map(radius => radius - pinched[0])
}

test "a clearance moves a face from its own row up, and the neck still counts below that" {
  proportions = Proportions { height_mm: 200, spacing: 10 }
  shifts = [200, 201].map(row => {
    outline_of(spike(1000), proportions, [Clearance { from: row, radius: 15 * mm }]).shift
  })

  expect shifts == [11 * mm, 6 * mm]
}

test "a clearance moves a face only below the row that it ends at" {
  proportions = Proportions { height_mm: 200, spacing: 10 }
  shifts = [200, 201].map(row => {
    outline_of(spike(1000), proportions, [Clearance { to: row, radius: 13 * mm }]).shift
  })

  expect shifts == [6 * mm, 9 * mm]
}
