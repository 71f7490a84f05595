import ./face { Face }
import ./layers { Thickness }
import ./outline { Proportions }
import ./profile { profile_of }

// A level of this vase is 0.4 mm high.
fn sample_vase(thickness: Thickness) -> Vase {
  Vase(
    profile_of(Face {}),
    profile_of(Face { nose_length: -50 }),
    Plan(Proportions { height_mm: 200 }, thickness),
  )
}

test "a slice takes its shape from the middle of its layer" {
  vase = sample_vase(4 * mm)
  slices = slices_of(vase)
  expect slices.size == 50
  expect slices[22].number == 23 and slices[22].ring == vase.rings[225]
  for i, slice in slices { expect slice.ring == vase.rings[10 * i + 5] }
  expect slices[22].mark == Mark { from: 3 * mm, to: vase.rings[225].first }
}

test "a part of a layer at the top still gets a slice" {
  vase = sample_vase(6 * mm)
  slices = slices_of(vase)
  expect slices.size == 34
  expect (slices[33].bottom, slices[33].top) == (198 * mm, 204 * mm)
  expect slices[33].ring == vase.rings[499]
}

test "every millimeter of height is in exactly one slice" (thickness: Thickness) {
  slices = slices_of(sample_vase(thickness))
  for height in 0..200 * mm by mm {
    expect slices.count(slice => slice.bottom <= height < slice.top) == 1
  }
}
