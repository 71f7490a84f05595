// A face is a handful of dials, each of which moves one feature away from an average profile.
import json { Json }

pub const max_setting = 50

pub type Setting = Int where -max_setting <= it <= max_setting

pub data Face is Json {
  forehead: Setting = 0,
  brow_ridge: Setting = 0,
  brow_height: Setting = 0,
  nose_root: Setting = 0,
  nose_bridge: Setting = 0,
  nose_length: Setting = 0,
  nose_height: Setting = 0,
  nose_tilt: Setting = 0,
  upper_lip: Setting = 0,
  lower_lip: Setting = 0,
  mouth_height: Setting = 0,
  chin_jut: Setting = 0,
  chin_height: Setting = 0,
  throat: Setting = 0,
}

pub table Feature | label: Str {
  brow            | "Brow"
  nose            | "Nose"
  lips            | "Lips"
  chin            | "Chin"
}

// Turning a dial up moves its feature forward, or else upward.
pub table Dial | feature: Feature | label: Str {
  forehead     | :brow            | "Forehead"
  brow_ridge   | :brow            | "Brow ridge"
  brow_height  | :brow            | "Brow height"
  nose_root    | :nose            | "Nose root"
  nose_bridge  | :nose            | "Nose bridge"
  nose_length  | :nose            | "Nose length"
  nose_height  | :nose            | "Nose height"
  nose_tilt    | :nose            | "Nose tilt"
  upper_lip    | :lips            | "Upper lip"
  lower_lip    | :lips            | "Lower lip"
  mouth_height | :lips            | "Mouth height"
  chin_jut     | :chin            | "Chin jut"
  chin_height  | :chin            | "Chin height"
  throat       | :chin            | "Throat"
}

pub fn Face.setting(self, dial: Dial) -> edit Setting {
  match dial {
    :forehead => @forehead
    :brow_ridge => @brow_ridge
    :brow_height => @brow_height
    :nose_root => @nose_root
    :nose_bridge => @nose_bridge
    :nose_length => @nose_length
    :nose_height => @nose_height
    :nose_tilt => @nose_tilt
    :upper_lip => @upper_lip
    :lower_lip => @lower_lip
    :mouth_height => @mouth_height
    :chin_jut => @chin_jut
    :chin_height => @chin_height
    :throat => @throat
  }
}

pub fn Face.set(edit self, dial: Dial, setting: Setting) {
  claim @setting(dial) == setting
  claim every other: Dial {
    other == dial or @setting(other) == (old self).setting(other)
  }

  @setting(dial) = setting
}
