// A profile is a smooth curve that's pulled toward a row of pegs, and the dials move the pegs.
import ./face { Face }

// Every face fits in a frame of this size. On a real head, a unit is about a quarter millimeter.
pub const frame_height = 900
pub const frame_depth = 330

// `back` is measured from the front of the frame, which the face looks toward, and `down` from its
// top.
pub data Peg { back: Int, down: Int }

pub const peg_count = 26

fn peg(back: Int, down: Int) -> Peg { Peg { back, down } }

// The pegs run from the top of the forehead to the throat.
pub fn pegs_of(face: Face) -> List<Peg> {
  claim result.size == peg_count
  claim every it in result { 0 <= it.back <= frame_depth }

  // No feature passes another, so a profile never doubles back and a vase can follow it.
  claim every i in 1..result.size { result[i - 1].down < result[i].down }
  claim result[0].down == 0 and result[peg_count - 1].down == frame_height

  var pegs = List<Peg>()
  pegs.extend(brow(face))
  pegs.extend(nose(face))
  pegs.extend(lips(face))
  pegs.extend(chin(face))
  pegs
}

fn brow(face: Face) -> [Peg; 6] {
  forehead: Int = face.forehead
  ridge = face.brow_ridge / 2
  rise = face.brow_height * 3 / 5
  [
    peg(275 - forehead, 0),
    peg(218 - forehead, 36),
    peg(166 - forehead * 4 / 5, 105),
    peg(138 - forehead * 2 / 5 - ridge / 4, 190 - rise / 2),
    peg(130 - forehead / 8 - ridge / 2, 255 - rise),
    peg(116 - ridge, 300 - rise),
  ]
}

fn nose(face: Face) -> [Peg; 7] {
  root = face.nose_root / 2
  bridge = face.nose_bridge * 2 / 5
  length = face.nose_length * 7 / 10
  rise = face.nose_height * 2 / 5
  tilt = face.nose_tilt * 2 / 5
  brow_rise = face.brow_height * 3 / 5
  [
    peg(152 - root, 350 - brow_rise),
    peg(116 - root / 2 - bridge * 3 / 4 - length / 3, 398 - (brow_rise + rise) / 2),
    peg(80 - bridge - length * 2 / 3, 442 - rise - tilt / 2),
    peg(38 - length, 488 - rise - tilt),
    peg(36 - length, 520 - rise - tilt),
    peg(72 - length / 2, 540 - rise - tilt / 3),
    peg(116, 553 - rise),
  ]
}

fn lips(face: Face) -> [Peg; 7] {
  upper = face.upper_lip * 2 / 5
  lower = face.lower_lip * 2 / 5
  rise = face.mouth_height * 2 / 5
  [
    peg(110 - upper / 3, 580 - rise / 2 - face.nose_height / 5),
    peg(85 - upper, 607 - rise - upper / 5),
    peg(94 - upper, 626 - rise),
    peg(130 - (upper + lower) / 4, 638 - rise),
    peg(100 - lower, 649 - rise),
    peg(98 - lower, 674 - rise + lower / 5),
    peg(146 - lower / 4 - face.chin_jut / 4, 700 - rise),
  ]
}

fn chin(face: Face) -> [Peg; 6] {
  jut = face.chin_jut * 7 / 10
  rise = face.chin_height * 2 / 5

  // There's more room for a full throat than for a lean one.
  throat = face.throat + max(face.throat, 0) * 4 / 5
  [
    peg(114 - jut, 762 - rise),
    peg(124 - jut, 810 - rise),
    peg(178 - jut / 2 - throat / 4, 829 - rise),
    peg(240 - throat * 4 / 5, 836 - rise + throat / 10),
    peg(272 - throat, 862 - rise / 2),
    peg(280 - throat, frame_height),
  ]
}
