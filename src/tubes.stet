// Bends a version's notes into neon tubes. Time runs right from x = 0, and y = 0 is the middle
// pitch.
import markup
import ./contour
import ./palette { Color }
import ./song { Note, Sound, onset }

pub const semitone_height = 6.0

// No tube goes further than this above or below the middle pitch.
pub const reach = contour.reach * semitone_height

const end_gap = 5.0  // between each end of a tube and the edge of its beats
const bends_per_beat = 14

fn height(sound: Sound, progress: F64) -> F64 {
  -contour.semitones(sound, progress) * semitone_height
}

fn point(x: F64, y: F64) -> Text { "{x.to_fixed(1)} {y.to_fixed(1)}" }

// Returns the SVG path of a sound that fills the width from `left` to `right`.
fn shape(sound: Sound, left: F64, right: F64) -> Text {
  var path = ""
  match sound.mark {
    :moan | :rise | :fall => {
      bends = sound.beats * bends_per_beat
      for bend in 0..=bends {
        progress = F64(bend) / F64(bends)
        x = left + end_gap + (right - left - 2.0 * end_gap) * progress
        path.add("{if bend == 0 { "M" } else { "L" }}{point(x, height(sound, progress))}")
      }
    }
    :click => for beat in 0..sound.beats {
      x = left + (right - left) * (F64(beat) + 0.5) / F64(sound.beats)
      path.add("M{point(x, height(sound, 0.0))}m0 -10l6 10l-6 10l-6 -10z")
    }
    :rest => path.add("M{point(left + end_gap, 0.0)}L{point(right - end_gap, 0.0)}")
  }

  path
}

// A rest is a thin dotted line, so that it can wear a color without looking like a sound.
fn tube(note: Note, first_beat: Int, beat_width: F64, color: Color) -> Html {
  (left, right) = (F64(first_beat) * beat_width, F64(first_beat + note.sound.beats) * beat_width)
  path = shape(note.sound, left, right)
  core: Html = if note.sound.is_rest() { "" } else { "<path class='core' d='{path}'/>" }
  "<path class='{note.sound.mark.name}' stroke='{color.hex()}' d='{path}'/>{core}\n"
}

pub fn bend(notes: [Note], beat_width: F64, colors: [Color]) -> List<Html> {
  // Each note has one tube, on its own beats and in its author's color, and there are no others.
  claim result.size == notes.size
  claim every at, note in notes {
    result[at] == tube(note, onset(notes, at), beat_width, colors[note.author])
  }

  var tubes = List<Html>(), beat = 0
  for at, note in notes {
    invariant beat == onset(notes, at)

    tubes.push(tube(note, beat, beat_width, colors[note.author]))
    beat += note.sound.beats
  }

  tubes
}
