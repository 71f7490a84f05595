// Faces to start from.
import ./face { Face }

pub table Preset | label: Str {
  even           | "Even"
  roman          | "Roman"
  button         | "Button"
  full           | "Full"
  craggy         | "Craggy"
}

pub fn Preset.face(self) -> Face {
  match self {
    :even => Face {}
    :roman => Face {
      forehead: -10,
      brow_ridge: 20,
      nose_root: 15,
      nose_bridge: 30,
      nose_length: 25,
      nose_height: -10,
      nose_tilt: -20,
      upper_lip: -15,
      lower_lip: -10,
      chin_jut: 25,
      chin_height: -20,
    }
    :button => Face {
      forehead: 30,
      brow_ridge: -20,
      nose_root: -5,
      nose_bridge: -25,
      nose_length: -20,
      nose_height: 15,
      nose_tilt: 20,
      upper_lip: 10,
      lower_lip: 15,
      mouth_height: 20,
      chin_jut: -5,
      chin_height: 30,
      throat: -10,
    }
    :full => Face {
      forehead: 15,
      nose_root: -20,
      nose_bridge: -10,
      nose_length: -35,
      upper_lip: 45,
      lower_lip: 50,
      chin_jut: -10,
      throat: 15,
    }
    :craggy => Face {
      forehead: -40,
      brow_ridge: 50,
      brow_height: -20,
      nose_root: -15,
      nose_bridge: 20,
      nose_length: 45,
      upper_lip: -40,
      lower_lip: -30,
      mouth_height: -15,
      chin_jut: 50,
      chin_height: -45,
    }
  }
}
