import ./face { Face }
import ./outline { Proportions }
import ./plan { Plan }
import ./profile { profile_of }
import ./vase { Vase }

const width = 440
const height = 640
const base = 570

const beaky = profile_of(Face { nose_length: 50, nose_height: -40, chin_jut: -50 })
const snub = profile_of(Face { nose_length: -50, mouth_height: 50, chin_jut: 50 })

// The vase is 200 mm tall, and a pixel is one level, which is 0.4 mm.
fn picture(degrees: F64, tilt: F64) -> List<u8> {
  vase = Vase(beaky, snub, Plan(Proportions { height_mm: 200, spacing: 60 }, 3000))
  camera = Camera { x: 220.0, y: F64(base), scale: 1.0 / 400.0, turn: degrees.to_radians(), tilt }
  Kiln()
    .paint(Shot { camera, width, height }, Form { rings: vase.rings, level_height: 400 }, :cobalt)
}

fn painted_columns(pixels: [u8], y: Int) -> List<Int> {
  List.filled_by(width, x => x).filter(x => pixels[4 * (y * width + x) + 3] == 255)
}

test "at each mark, both painted edges follow that face to half a pixel" {
  quarter = each(0..4)
  pixels = picture(90.0 * F64(quarter), 0.0)
  profile = if quarter % 2 == 0 { beaky } else { snub }
  for row, depth in profile.depths {
    columns = painted_columns(pixels, base - 35 - row)
    radius = 30.0 + F64(depth) / 200.0
    expect F64(220 - columns[0]).is_near(radius, 0.51)
    expect F64(columns[0] + columns.size - 220).is_near(radius, 0.51)
  }
}

test "seen from above, the vase has no holes" {
  pixels = picture(40.0, 0.25)
  rows = List.filled_by(height, y => y).filter(y => painted_columns(pixels, y).has(220))
  expect rows.size > 500 and rows.last() == rows[0] + rows.size - 1
}
