import ./song { Pitch }

// The notes G2 A2 B2 D3 E3 G3 A3 B3 D4 E4 G4 A4 B4, from a tuning chart. Pitch 1 is the third.
const tuning = [
  98.0, 110.0, 123.47, 146.83, 164.81, 196.0, 220.0, 246.94, 293.66, 329.63, 392.0, 440.0, 493.88,
]

fn is_in_tune(sound: Sound, progress: F64, step: Int) -> Bool {
  hertz(semitones(sound, progress)).is_near(tuning[step + 1], 0.01)
}

test "a click and a moan are on the pitch that's written" {
  pitch = each(1..=9)
  expect is_in_tune(Sound(:click, pitch, 1), 0.3, pitch)
  expect is_in_tune(Sound(:moan, pitch, each(1..=3)), each(0.0, 1.0), pitch)
}

test "a whoop sweeps from two steps on one side of its pitch to two on the other" {
  pitch = each(1..=9)
  (rise, fall) = (Sound(:rise, pitch, 1), Sound(:fall, pitch, 1))
  expect is_in_tune(rise, 0.0, pitch - 2) and is_in_tune(rise, 1.0, pitch + 2)
  expect is_in_tune(fall, 0.0, pitch + 2) and is_in_tune(fall, 1.0, pitch - 2)
  expect List.filled_by(101, step => semitones(rise, F64(step) / 100.0)).is_sorted()
}

test "a moan wavers, but stays nearer to its own pitch than to the next" (pitch: Pitch, holds: u8) {
  moan = Sound(:moan, pitch, 1 + Int(holds))
  drifts = List.filled_by(1010, step => semitones(moan, F64(step) / 1009.0) - on_scale(pitch))
  expect drifts.all(drift => drift.abs() < 1.0)
  expect drifts.any(drift => drift > 0.5) and drifts.any(drift => drift < -0.5)
}

test "an upside-down whoop is the mirror image of the upright one" (pitch: Pitch, step: u8) {
  rise = Sound(:rise, pitch, 1)
  progress = F64(step) / 255.0
  expect semitones(rise.upside_down(), progress).is_near(-semitones(rise, progress), 1e-9)
  expect semitones(rise, progress).abs() <= reach
}

expect hertz(semitones(Sound(:rise, 3, 1), 1.0)) == 220.0
expect hertz(semitones(Sound(:fall, 1, 1), 1.0)) < 100.0
