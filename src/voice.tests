import ./listening { level }
import ./song { Mark, Pitch }

fn perform(sounds: [Sound], author: Singer = 0) -> List<F64> {
  notes = sounds.map(sound => Note { sound, author })
  var voice = Voice(0), samples = List<F64>()
  while voice.note < notes.size { samples.extend(voice.sing(notes)) }
  samples
}

fn peak(samples: [F64]) -> F64 {
  samples.map(sample => sample.abs()).max_by(size => size) else 0.0
}

// Returns the frequency of the period at which the samples from `at` on best repeat themselves.
fn heard_hertz(samples: [F64], at: Int, shortest: Int, longest: Int) -> F64 {
  var best = shortest, least = F64.infinity()
  for period in shortest..longest {
    var difference = 0.0
    for i in at..at + 400 { difference += (samples[i] - samples[i + period]).abs() }
    if difference < least {
      best = period
      least = difference
    }
  }

  F64(frames_per_second) / F64(best)
}

test "a sound lasts its beats, and starts and ends in silence" (
  mark: Mark,
  pitch: Pitch,
  author: u8,
) {
  samples = perform([Sound(mark, pitch, 2)], author)
  expect samples.size == 2 * frames_per_beat
  expect samples[0] == 0.0 and peak(samples.last_items(20)) < 0.002
  expect if mark is :rest { peak(samples) == 0.0 } else { 0.4 < peak(samples) < 1.5 }
}

test "a rise on 3 climbs from B to A, and a fall comes back" {
  samples = perform([Sound(:rise, 3, 8), Sound(:fall, 3, 8)])
  expect heard_hertz(samples, 2000, 190, 390).is_near(123.5, 1.5)
  expect heard_hertz(samples, 92_000, 190, 390).is_near(220.0, 1.5)
  expect heard_hertz(samples, 98_000, 190, 390).is_near(220.0, 1.5)
  expect heard_hertz(samples, 188_000, 190, 390).is_near(123.5, 1.5)
}

test "a held click clicks once on each beat" {
  for beat in perform([Sound(:click, 5, 3)]).chunks(frames_per_beat) {
    expect peak(beat[..500]) > 0.4 and peak(beat[6000..]) < 0.01
  }
}

fn difference(a: [F64], b: [F64]) -> F64 { level(List.filled_by(a.size, at => a[at] - b[at])) }

test "each author has an accent of their own" {
  sound = Sound(each(Mark.moan, :rise, :fall, :click), 5, 1)
  performances = List.filled_by(8, author => perform([sound], author))
  for author, sung in performances {
    expect performances[..author].all(other => difference(sung, other) > 0.005 * level(sung))
  }
}

// Returns how many cycles of its written pitch a sound has been through, at each of its frames.
fn cycles(sound: Sound) -> List<F64> {
  frames = sound.beats * frames_per_beat
  var counts: List<F64> = [0.0]
  for frame in 1..frames {
    semitones = contour.semitones(sound, (F64(frame) - 0.5) / F64(frames))
    counts.push(counts[frame - 1] + contour.hertz(semitones) / F64(frames_per_second))
  }

  counts
}

// Returns the amplitude of one multiple of the written pitch.
fn partial(samples: [F64], counts: [F64], multiple: Int) -> F64 {
  var real = 0.0, imaginary = 0.0
  for frame, sample in samples {
    real += sample * (tau * F64(multiple) * counts[frame]).cos()
    imaginary += sample * (tau * F64(multiple) * counts[frame]).sin()
  }

  2.0 * real.hypot(imaginary) / F64(samples.size)
}

test "whatever the accent, a note's own pitch is louder than its overtones" (
  mark: Mark,
  pitch: Pitch,
  author: u16,
) {
  if mark is :rest { return }
  sound = Sound(mark, pitch, 1)
  (samples, counts) = (perform([sound], author), cycles(sound))
  fundamental = partial(samples, counts, 1)
  for multiple in 2..=harmonic_count {
    expect partial(samples, counts, multiple) < 0.85 * fundamental
  }
}

// A pitch and its overtones all pass through zero as each cycle ends, and any other pitch wouldn't.
test "a note holds no other pitch than its own" (mark: Mark, pitch: Pitch, author: u16) {
  sound = Sound(mark, pitch, 2)
  (samples, counts) = (perform([sound], author), cycles(sound))
  for frame in 1..samples.size {
    end = counts[frame].floor()
    if counts[frame - 1] >= end { continue }
    along = (end - counts[frame - 1]) / (counts[frame] - counts[frame - 1])
    expect (samples[frame - 1] + (samples[frame] - samples[frame - 1]) * along).abs() < 0.005
  }
}
