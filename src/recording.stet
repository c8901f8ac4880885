// Mixes the journey into a WAV file.
import math { pi }
import ./journey { Version }
import ./ocean { Ocean }
import ./song { Beats }
import ./timeline { Slot, ticks_per_beat }
import ./voice { Voice, frames_per_beat, frames_per_second, frames_per_step }
import ./wav

const frames_per_tick = frames_per_beat / ticks_per_beat
const tail_ticks = 20  // for the last echoes to die away
const voice_level = 0.55
const echo_level = 0.5

// A version that's all rests has no voice, and leaves a beat of silence.
data Part { slot: Slot, voice: Voice?, left: F64, right: F64 }

fn arrange(versions: [Version]) -> List<Part> {
  passages = versions.map(version => timeline.passage(version.notes))
  lengths: List<Beats> = passages.map(passage => passage?.beats else 1)
  var parts = List<Part>()
  for singer, slot in timeline.schedule(lengths) {
    // A humpback with no islands has nowhere to go, and sings from the middle.
    east = if versions.size == 1 { 0.5 } else { timeline.eastness(singer, versions.size) }
    parts.push(Part {
      slot,
      voice: passages[singer].map(passage => Voice(passage.first_note)),
      left: (east * pi / 2.0).cos(),
      right: (east * pi / 2.0).sin(),
    })
  }

  parts
}

// Adds a part's next tick to what each ear hears.
fn Part.mix(edit self, version: Version, edit left: [F64], edit right: [F64]) {
  edit singing = @voice else return
  for start in 0..frames_per_tick by frames_per_step {
    for offset, sample in singing.sing(version.notes) {
      left[start + offset] += sample * @left
      right[start + offset] += sample * @right
    }
  }
}

// Rounds off the rare peak where voices and echoes pile up, which would otherwise crackle.
fn master(edit water: Ocean, dry: F64) -> F64 {
  (voice_level * (dry + echo_level * water.echo(dry))).tanh()
}

// Passes the file to `add` a piece at a time, so that hours of song need little memory.
pub fn write<E>(versions: [Version], add: fn([u8]) fails E) {
  require versions.size > 0

  var parts = arrange(versions), oldest = 0
  var left_water = Ocean(frames_per_second, 0.0), right_water = Ocean(frames_per_second, 0.0023)
  ticks = parts[parts.size - 1].slot.end + tail_ticks
  add(wav.header(ticks * frames_per_tick, frames_per_second))
  for tick in 0..ticks {
    if oldest < parts.size and parts[oldest].slot.end <= tick { oldest += 1 }

    // The schedule never has more than two parts singing at once.
    var left = List.filled(frames_per_tick, 0.0), right = List.filled(frames_per_tick, 0.0)
    for singer in oldest..min(oldest + 2, parts.size) {
      if parts[singer].slot.start <= tick {
        parts[singer].mix(versions[singer], edit left, edit right)
      }
    }

    var bytes = List<u8>()
    for frame in 0..frames_per_tick {
      wav.put_sample(edit bytes, master(edit left_water, left[frame]))
      wav.put_sample(edit bytes, master(edit right_water, right[frame]))
    }

    add(bytes)
  }
}
