// Turns one singer's notes into samples, a little at a time, since a note may last for hours.
import math { pi, tau }
import ./contour
import ./song { Note, Singer, Sound, onset }

pub const frames_per_second = 44_100
pub const frames_per_beat = 12_000

// Pitch and tone are worked out once for this many frames, which is about a millisecond.
pub const frames_per_step = 50

const harmonic_count = 10
const attack_seconds = 0.03
const release_seconds = 0.07

// It holds its place in a song, and each call has to be given that same song.
pub type Voice { note: Size, frame_in_note: Size, phase: F64 }

// Whether its place is one that this song has, or else the song's very end.
pub spec fn Voice.is_within(self, notes: [Note]) -> Bool {
  @note <= notes.size
    and @frame_in_note % frames_per_step == 0
    and if @note == notes.size {
      @frame_in_note == 0
    } else {
      @frame_in_note < notes[@note].sound.beats * frames_per_beat
    }
}

// How many frames into the song it has got.
pub spec fn Voice.position(self, notes: [Note]) -> Int {
  onset(notes, min(@note, notes.size)) * frames_per_beat + @frame_in_note
}

pub fn Voice.new(first_note: Size) -> Voice {
  Voice { note: first_note, frame_in_note: 0, phase: 0.0 }
}

fn seconds(frames: Int) -> F64 { F64(frames) / F64(frames_per_second) }

// A note keeps its author's accent, as it keeps their color. This is how far the mouth opens.
fn accent(author: Singer) -> F64 { (F64(author) * 0.618).floor_mod(1.0) }

// Returns each harmonic's strength, adding up to 1. The lowest is always the strongest, so that the
// pitch that's heard is the one that's drawn.
fn harmonics(note: Note, frame: Int, progress: F64) -> [F64; harmonic_count] {
  opening = (pi * progress).sin() * (1.0 + accent(note.author))
  (resonance, strength) = match note.sound.mark {
    :moan => (2.0 + 2.2 * opening, 0.6)
    :rise | :fall => (1.5 + 1.2 * opening, 0.3)
    :click | :rest =>
      (7.0 + 3.0 * accent(note.author), 0.9 * (-seconds(frame % frames_per_beat) / 0.012).exp())
  }

  var weights = [1.0; harmonic_count], total = 1.0
  for index in 1..harmonic_count {
    number = F64(index + 1)
    distance = number - resonance
    weights[index] = 0.6 / (number * number) + strength / (1.0 + distance * distance)
    total += weights[index]
  }

  for edit weight in weights { weight /= total }
  weights
}

fn fade(progress: F64) -> F64 {
  if progress < 1.0 { progress * progress * (3.0 - 2.0 * progress) } else { 1.0 }
}

// Every sound starts and ends in silence, so that repeated notes can be counted by ear.
fn loudness(sound: Sound, frame: Int) -> F64 {
  elapsed = seconds(frame)
  edges = fade(elapsed / attack_seconds)
    * fade(seconds(sound.beats * frames_per_beat - frame) / release_seconds)
  match sound.mark {
    :moan => edges * (0.88 + 0.12 * (tau * (elapsed * 27.0).floor_mod(1.0)).sin())  // a growl
    :rise | :fall => edges * 0.8
    :click => {
      since_click = seconds(frame % frames_per_beat)
      1.5 * fade(since_click / 0.001) * (-since_click / 0.025).exp()
    }
    :rest => 0.0
  }
}

// Returns one step of a note, from `frame` frames into it, and the phase that the next starts at.
fn tone(note: Note, frame: Size, first_phase: F64) -> ([F64; frames_per_step], F64) {
  progress = F64(frame + frames_per_step / 2) / F64(note.sound.beats * frames_per_beat)
  turn = tau * contour.hertz(contour.semitones(note.sound, progress)) / F64(frames_per_second)
  weights = harmonics(note, frame, progress)
  from = loudness(note.sound, frame)
  to = loudness(note.sound, frame + frames_per_step)

  var samples = [0.0; frames_per_step], phase = first_phase
  for index, edit sample in samples {
    // Each harmonic follows from the two below it: sin((k+1)x) = 2 cos(x) sin(kx) - sin((k-1)x).
    twice_cosine = 2.0 * phase.cos()
    var below = 0.0, harmonic = phase.sin(), wave = 0.0
    for weight in weights {
      wave += weight * harmonic
      below = replace(edit harmonic, twice_cosine * harmonic - below)
    }

    sample = wave * (from + (to - from) * F64(index) / F64(frames_per_step))
    phase += turn
    if phase >= tau { phase -= tau }
  }

  (samples, phase)
}

// Returns the voice's next samples.
pub fn Voice.sing(edit self, notes: [Note]) -> [F64; frames_per_step] {
  require @note < notes.size

  // It moves on by one step, so that no frame of the song is skipped or sung twice.
  claim if (old self).is_within(notes) {
    @is_within(notes) and @position(notes) == (old self).position(notes) + frames_per_step
  }

  // What it sings is the note whose beats it's in.
  claim if (old self).is_within(notes) {
    every at, note in notes {
      frame = (old self).position(notes) - onset(notes, at) * frames_per_beat
      if 0 <= frame < note.sound.beats * frames_per_beat {
        identical(result, tone(note, frame, old @phase).0)
      }
    }
  }

  note = notes[@note]
  (samples, phase) = tone(note, @frame_in_note, @phase)
  @phase = phase
  @frame_in_note += frames_per_step
  if @frame_in_note == note.sound.beats * frames_per_beat { self = Voice(@note + 1) }
  samples
}
