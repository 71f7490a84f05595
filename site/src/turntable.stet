// How the vase turns. Angles are in degrees, and every quarter turn is a marked angle.
import ./design { Side }

const quarter = 90.0
const rest_seconds = 2.0
const spin_seconds = 3.5
const hop_seconds = 0.6

// A vase that's let go this near a mark settles on it.
const snap_degrees = 12.0

// The faces fade out over this much of a turn away from their mark.
const fade_degrees = 7.0

const steepest_tilt = 13.0

type Motion = still | resting(seconds_left: F64) | gliding(Glide)

data Glide { from: F64, to: F64, seconds: F64, elapsed: F64 = 0.0 }

pub type Turntable { pub readonly angle: F64, pub readonly is_spinning: Bool, motion: Motion }

pub fn Turntable.new(is_spinning: Bool) -> Turntable {
  var wheel = Turntable { angle: 0.0, is_spinning, motion: :still }
  wheel.arrive(0.0)
  wheel
}

pub fn Turntable.is_stopped(self) -> Bool { @motion == :still }

// This is false during a rest at a mark.
pub fn Turntable.is_turning(self) -> Bool { @motion is :gliding(_) }

// Frames are timed in milliseconds. A hidden tab gets none, so a long gap counts as a short one.
pub fn seconds_between(last_frame: F64, frame: F64) -> F64 {
  min(frame - last_frame, 250.0) / 1000.0
}

pub fn Turntable.advance(edit self, seconds: F64) {
  match @motion {
    :still => {}
    :resting(left) if left > seconds => @motion = :resting(left - seconds)
    :resting(_) => @spin()
    :gliding(glide) if glide.elapsed + seconds >= glide.seconds => @arrive(glide.to)
    :gliding(glide) => {
      elapsed = glide.elapsed + seconds
      @angle =
        (glide.from + (glide.to - glide.from) * eased(elapsed / glide.seconds)).floor_mod(360.0)
      @motion = :gliding(Glide { ..glide, elapsed })
    }
  }
}

fn eased(share: F64) -> F64 { share * share * (3.0 - 2.0 * share) }

fn Turntable.arrive(edit self, angle: F64) {
  @angle = angle.floor_mod(360.0)
  @motion = if @is_spinning { :resting(rest_seconds) } else { :still }
}

// Turns from mark to mark, with a rest at each.
pub fn Turntable.spin(edit self) {
  @is_spinning = true
  next_mark = ((@angle / quarter).floor() + 1.0) * quarter
  @motion = :gliding(Glide { from: @angle, to: next_mark, seconds: spin_seconds })
}

pub fn Turntable.stop_at(edit self, angle: F64) {
  @is_spinning = false
  @arrive(angle)
}

// Turns the short way to one of this side's two marks, and stays there.
pub fn Turntable.show(edit self, side: Side) {
  offset = if side == :first { 0.0 } else { quarter }
  mark = ((@angle - offset) / 180.0).round_half_ceiling() * 180.0 + offset

  // Starting again at each call would hold the vase back while a dial is being dragged.
  if not @is_spinning and @motion is :gliding(glide) and (glide.to - mark) % 180.0 == 0.0 { return }
  @is_spinning = false
  @motion = :gliding(Glide { from: @angle, to: mark, seconds: hop_seconds })
}

pub fn Turntable.let_go(edit self) {
  if @degrees_off_mark() <= snap_degrees { @show(@nearest_side()) }
}

pub fn Turntable.skip_glide(edit self) {
  if @motion is :gliding(glide) { @arrive(glide.to) }
}

pub spec fn Turntable.is_at_mark(self) -> Bool {
  any side: Side { side.has_mark_at(@angle) }
}

pub fn Turntable.nearest_side(self) -> Side {
  claim if Side.first.has_mark_at(@angle) { result == :first }
  claim if Side.second.has_mark_at(@angle) { result == :second }

  if 45.0 <= @angle < 135.0 or 225.0 <= @angle < 315.0 { :second } else { :first }
}

fn Turntable.degrees_off_mark(self) -> F64 { min(@angle % quarter, quarter - @angle % quarter) }

pub fn Turntable.face_opacity(self) -> F64 {
  claim if @is_at_mark() { result == 1.0 }

  eased(max(1.0 - @degrees_off_mark() / fade_degrees, 0.0))
}

// The camera rises between the marks, to show that the vase is round, and is level at each of them.
pub fn Turntable.tilt(self) -> F64 {
  claim if @is_at_mark() { result == 0.0 }

  steepest_tilt * eased(@degrees_off_mark() / (quarter / 2.0))
}
