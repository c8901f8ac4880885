// How a sound's pitch bends. The voice and the tubes both follow this one curve.
import math { tau }
import ./song { Sound, middle_pitch }

// A pentatonic scale, in semitones from the middle pitch, with room for a whoop past either end.
// Any two of its notes can overlap without clashing, and it's the same scale upside down.
const scale = [-14, -12, -10, -7, -5, -2, 0, 2, 5, 7, 10, 12, 14]
const whoop_steps = 2  // A whoop starts this far to one side of its pitch, and ends as far past it.
const moan_waver = 0.7  // in semitones
const middle_hertz = 220.0

// No sound goes further than this many semitones from the middle pitch.
pub const reach = 14.0

// A pitch, or a step that a whoop reaches beyond the lowest or the highest.
type Step = Int where 1 - whoop_steps <= it <= 9 + whoop_steps

fn whole_semitones(step: Step) -> Int { scale[step - middle_pitch + scale.size / 2] }

// No two pitches are the same note, and a higher digit is always a higher one.
pub proof fn a_higher_step_is_a_higher_note(low: Step, high: Step) {
  require low < high
  claim whole_semitones(high) - whole_semitones(low) >= 2
}

// A note that's turned upside down is as far below the middle pitch as it was above.
pub proof fn the_scale_is_its_own_mirror_image(step: Step) {
  claim whole_semitones(2 * middle_pitch - step) == -whole_semitones(step)
}

fn on_scale(step: Step) -> F64 { F64(whole_semitones(step)) }

fn glide(from: Step, to: Step, progress: F64) -> F64 {
  eased = progress * progress * (3.0 - 2.0 * progress)
  on_scale(from) + (on_scale(to) - on_scale(from)) * eased
}

// Returns the distance from the middle pitch, as `progress` runs from 0 to 1 through the sound.
pub fn semitones(sound: Sound, progress: F64) -> F64 {
  match sound.mark {
    :moan =>
      on_scale(sound.pitch) + moan_waver * (tau * progress * F64(sound.beats.ceil_div(2))).sin()
    :rise => glide(sound.pitch - whoop_steps, sound.pitch + whoop_steps, progress)
    :fall => glide(sound.pitch + whoop_steps, sound.pitch - whoop_steps, progress)
    :click | :rest => on_scale(sound.pitch)
  }
}

pub fn hertz(semitones_from_middle: F64) -> F64 {
  middle_hertz * (semitones_from_middle / 12.0).exp2()
}
