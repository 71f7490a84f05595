// The points of a profile that can be dragged, and the dials that each one turns.
import ./face { Dial, Face, Setting, max_setting }
import ./pegs { pegs_of }
import ./profile { Point, curve_point }

// `along` counts pegs from the top of the forehead.
pub table Grip | along: F64 | across: Dial? | upward: Dial? {
  forehead     | 2.0        | :forehead     | none
  brow         | 4.9        | :brow_ridge   | :brow_height
  nose_root    | 6.0        | :nose_root    | none
  nose_bridge  | 7.6        | :nose_bridge  | none
  nose_tip     | 9.5        | :nose_length  | :nose_tilt
  nose_base    | 12.0       | none          | :nose_height
  upper_lip    | 14.2       | :upper_lip    | :mouth_height
  lower_lip    | 17.6       | :lower_lip    | :mouth_height
  chin         | 20.5       | :chin_jut     | :chin_height
  throat       | 24.0       | :throat       | none
}

pub fn Grip.place_on(self, face: Face) -> Point { curve_point(pegs_of(face), @along) }

pub fn grip_near(face: Face, point: Point, reach: F64) -> Grip? {
  nearest = try Grip.all.min_by(grip => distance(grip.place_on(face), point))
  if distance(nearest.place_on(face), point) <= reach { nearest } else { none }
}

fn distance(a: Point, b: Point) -> F64 { (a.back - b.back).hypot(a.down - b.down) }

// The face whose grip is as near to `target` as the grip's dials can bring it.
pub fn Grip.pulled_to(self, face: Face, target: Point) -> Face {
  var pulled = copy face
  if @across is some(dial) { @tune(edit pulled, dial, place => place.back - target.back) }
  if @upward is some(dial) { @tune(edit pulled, dial, place => place.down - target.down) }
  pulled
}

// Several settings can give the same place, and then the dial moves as little as it can.
fn Grip.tune(self, edit face: Face, dial: Dial, error: fn(Point) -> F64) {
  start: Int = face.setting(dial)
  settings = List.filled_by(2 * max_setting + 1, i => Setting(i - max_setting))
  best = settings.min_by(setting => {
    var tried = copy face
    tried.set(dial, setting)
    (error(@place_on(tried)).abs(), (setting - start).abs())
  })

  face.set(dial, best else panic("a dial has settings"))
}
