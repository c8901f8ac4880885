// Score and sound agree note for note. These tests know only the two finished files: they read each
// tube's curve off the picture, and listen for that curve in the recording at that moment.
import math { pi, tau }
import ./listening { level, listen, record }
import ./looking { Sign, Tube, draw, signs }
import ./songs { Mishearing, Phrase, pacific }

const beat_frames = 12_000

// One beat of a tube, which is the `number`th of its `length`.
data Beat { tube: Tube, number: Int, length: Int }

fn beats_of(sign: Sign, beat_width: F64) -> List<Beat> {
  var beats = List<Beat>()
  for tube in sign.tubes {
    first = (tube.points[0].x / beat_width).to_int() else panic("x is a number")
    last = (tube.points[tube.points.size - 1].x / beat_width).to_int() else panic("x is a number")
    expect first == beats.size
    for number in 0..=last - first { beats.push(Beat { tube, number, length: last - first + 1 }) }
  }

  // Only the part from the first sound to the last is recorded.
  from = beats.find_where(beat => beat.tube.mark != "rest") else return []
  to = beats.find_last_where(beat => beat.tube.mark != "rest") else return []
  beats[from..to + 1]
}

fn drawn_semitones(beat: Beat, frame: Int) -> F64 {
  points = beat.tube.points
  if beat.tube.mark == "click" { return -points[beat.number].y / 6.0 }
  whole = beat.length * beat_frames
  along = (beat.number * beat_frames + frame) * (points.size - 1)
  (before, after) = (points[along / whole].y, points[along / whole + 1].y)
  -(before + (after - before) * F64(along % whole) / F64(whole)) / 6.0
}

// Returns how loudly the samples sing the drawn curve, moved by `shift` semitones.
fn strength(samples: [F64], beat: Beat, shift: F64) -> F64 {
  var phase = 0.0, real = 0.0, imaginary = 0.0, total = 0.0
  for frame in 0..beat_frames by 8 {
    weight = if beat.tube.mark == "click" { (-F64(frame) / 1100.0).exp() } else { 1.0 }
    real += weight * samples[frame] * phase.cos()
    imaginary += weight * samples[frame] * phase.sin()
    total += weight
    phase += 8.0 * tau * 220.0 * ((drawn_semitones(beat, frame + 4) + shift) / 12.0).exp2()
      / 44_100.0
  }

  2.0 * real.hypot(imaginary) / total
}

// With only one island, no two voices share an ear, so each note has to stand out by itself.
fn expect_agreement(text: Str, beat_width: F64) {
  all = signs(draw(text))
  ears = listen(record(text))
  var start = 0, previous_length = 0
  for singer, sign in all {
    beats = beats_of(sign, beat_width)
    length = max(beats.size, 1)
    if singer > 0 {
      shared = max(min(length, previous_length) / 3 * beat_frames, beat_frames / 2)
      start += previous_length * beat_frames - shared
    }

    angle = pi / 2.0 * F64(singer) / F64(all.size - 1)
    for number, beat in beats {
      at = start + number * beat_frames
      samples = List.filled_by(
        beat_frames,
        frame => angle.cos() * ears.left[at + frame] + angle.sin() * ears.right[at + frame],
      )
      if beat.tube.mark != "rest" { expect strength(samples, beat, 0.0) > 0.07 }
      if all.size == 2 { expect_nothing_else(samples, beat) }
    }

    previous_length = length
  }

  // Nothing follows but the echoes.
  expect ears.left.size == start + (previous_length + 10) * beat_frames
}

fn expect_nothing_else(samples: [F64], beat: Beat) {
  if beat.tube.mark == "rest" {
    expect level(samples) < 0.06
  } else {
    for shift in [-12.0, -3.0, -2.0, 2.0, 3.0, 12.0] {
      expect strength(samples, beat, shift) < strength(samples, beat, 0.0)
    }
  }
}

test "every tube in the example is heard, at its time and from its place" {
  expect_agreement(pacific, 36.0)  // Its longest version has 38 beats, in 1,388 pixels.
}

test "every mark is heard as it's drawn, at every pitch" {
  expect_agreement("{each("~", "/", "\\", "!")}{each(1..=9)}\nA: ? > a%_", 60.0)
}

test "any short song is heard as it's drawn" (phrase: Phrase, mishearing: Mishearing) {
  expect_agreement("{songs.tune(phrase)} /4\nA: {mishearing.habit}", 60.0)
}
