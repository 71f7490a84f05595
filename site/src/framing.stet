// Points the camera at the vase, for a picture of some width and height in pixels.
import ./camera { Camera }
import ./turntable { Turntable }
import ./vase { Vase }

const building_tilt = 0.27

// The vase fills about the same part of any picture. Until a stack is whole, the camera looks down
// on its latest slice.
pub fn camera_for(
  width: F64,
  height: F64,
  vase: Vase,
  wheel: Turntable,
  is_whole: Bool = true,
) -> Camera {
  // At each mark, the camera is level, since any tilt would bend the faces.
  claim if is_whole and wheel.is_at_mark() { result.tilt == 0.0 }
  claim if wheel.is_at_mark() { result.turn == wheel.angle.to_radians() }

  vase_height = min(0.7 * height, 0.8 * width)
  Camera {
    x: width / 2.0,
    y: 0.47 * height + vase_height / 2.0,
    scale: vase_height / F64(vase.plan.proportions.height()),
    turn: wheel.angle.to_radians(),
    tilt: if is_whole { wheel.tilt().to_radians() } else { building_tilt },
  }
}
