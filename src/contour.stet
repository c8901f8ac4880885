// How a sound's pitch bends. The voice and the tubes both follow this one curve.
import math { tau }
import ./song { Sound, middle_pitch }

// A pentatonic scale, in semitones from the middle pitch, with room for a whoop past either end.
// Any two of its notes can overlap without clashing, and it's the same scale upside down.
const scale = [-14, -12, -10, -7, -5, -2, 0, 2, 5, 7, 10, 12, 14]
const whoop_steps = 2  // A whoop starts this far to one side of its pitch, and ends as far past it.
const moan_waver = 0.7  // in semitones
const middle_hertz = 220.0

// No sound goes further than this many semitones from the middle pitch.
pub const reach = 14.0

fn on_scale(pitch: Int) -> F64 { F64(scale[pitch - middle_pitch + scale.size / 2]) }

fn glide(from: Int, to: Int, progress: F64) -> F64 {
  eased = progress * progress * (3.0 - 2.0 * progress)
  on_scale(from) + (on_scale(to) - on_scale(from)) * eased
}

// Returns the distance from the middle pitch, as `progress` runs from 0 to 1 through the sound.
pub fn semitones(sound: Sound, progress: F64) -> F64 {
  match sound.mark {
    :moan =>
      on_scale(sound.pitch) + moan_waver * (tau * progress * F64(sound.beats.ceil_div(2))).sin()
    :rise => glide(sound.pitch - whoop_steps, sound.pitch + whoop_steps, progress)
    :fall => glide(sound.pitch + whoop_steps, sound.pitch - whoop_steps, progress)
    :click | :rest => on_scale(sound.pitch)
  }
}

pub fn hertz(semitones_from_middle: F64) -> F64 {
  middle_hertz * (semitones_from_middle / 12.0).exp2()
}

test "an upside-down whoop is the mirror image of the upright one" (pitch: song.Pitch, step: u8) {
  rise = Sound(:rise, pitch, 1)
  progress = F64(step) / 255.0
  expect semitones(rise.upside_down(), progress).is_near(-semitones(rise, progress), 1e-9)
  expect semitones(rise, progress).abs() <= reach
}

expect hertz(semitones(Sound(:rise, 3, 1), 1.0)) == 220.0
expect hertz(semitones(Sound(:fall, 1, 1), 1.0)) < 100.0
