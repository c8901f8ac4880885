// Mixes the journey into a WAV file.
import math { pi }
import ./journey { Version }
import ./ocean { Ocean }
import ./song { Beats, Note, onset }
import ./timeline { Slot, ticks_per_beat }
import ./voice { Voice, frames_per_beat, frames_per_second, frames_per_step }
import ./wav

const frames_per_tick = frames_per_beat / ticks_per_beat
const tail_ticks = 20  // for the last echoes to die away
const voice_level = 0.55
const echo_level = 0.5
const right_ear_skew = 0.0023  // in seconds

// A version that's all rests has no voice, and leaves a beat of silence.
data Part { slot: Slot, voice: Voice?, left: F64, right: F64 }

// Whether, by the start of `tick`, the part has sung just as much of its passage as its slot
// allows.
spec fn Part.is_on_time(self, notes: [Note], tick: Int) -> Bool {
  passage = timeline.passage(notes) else return @voice is none
  ticks_sung = min(max(tick, @slot.start), @slot.end) - @slot.start
  passage.first_note < notes.size
    and @slot.end - @slot.start == passage.beats * ticks_per_beat
    and @voice is some(singing)
    and singing.is_within(notes)
    and singing.position(notes)
      == onset(notes, passage.first_note) * frames_per_beat + ticks_sung * frames_per_tick
}

spec fn is_a_relay(parts: [Part]) -> Bool {
  (every part in parts { 0 <= part.slot.start < part.slot.end })
    and (every at in 1..parts.size {
      parts[at - 1].slot.start < parts[at].slot.start < parts[at - 1].slot.end < parts[at].slot.end
    })
    and every at in 2..parts.size { parts[at - 2].slot.end <= parts[at].slot.start }
}

fn arrange(versions: [Version]) -> List<Part> {
  claim result.size == versions.size and is_a_relay(result)
  claim every singer, part in result { part.is_on_time(versions[singer].notes, 0) }

  passages = versions.map(version => timeline.passage(version.notes))
  lengths: List<Beats> = passages.map(passage => passage?.beats else 1)
  var parts = List<Part>()
  slots = timeline.schedule(lengths)
  for singer, slot in slots {
    invariant parts.size == singer and every at, part in parts { part.slot == slots[at] }

    // A humpback with no islands has nowhere to go, and sings from the middle.
    east = if versions.size == 1 { 0.5 } else { timeline.eastness(singer, versions.size) }
    parts.push(Part {
      slot,
      voice: passages[singer].map(passage => Voice(passage.first_note)),
      left: (east * pi / 2.0).cos(),
      right: (east * pi / 2.0).sin(),
    })
  }

  parts
}

// Adds a part's next tick to what each ear hears.
fn Part.mix(edit self, version: Version, edit left: [F64], edit right: [F64]) {
  claim @slot == old @slot
  claim every tick: Int {
    if @slot.start <= tick < @slot.end and (old self).is_on_time(version.notes, tick) {
      @is_on_time(version.notes, tick + 1)
    }
  }

  edit singing = @voice else return
  spec before = singing
  for step in 0..frames_per_tick / frames_per_step {
    invariant if before.is_within(version.notes) {
      singing.is_within(version.notes)
        and singing.position(version.notes)
          == before.position(version.notes) + step * frames_per_step
    }

    start = step * frames_per_step
    for offset, sample in singing.sing(version.notes) {
      left[start + offset] += sample * @left
      right[start + offset] += sample * @right
    }
  }
}

// Everyone who sings, at the start of `tick`. Those before `oldest` have finished.
type Choir { versions: [Version], parts: List<Part>, oldest: Size, tick: Size }
  claim @parts.size == @versions.size and is_a_relay(@parts)
  claim @oldest <= @parts.size
  claim every singer, part in @parts { (singer < @oldest) == (part.slot.end <= @tick) }
  // Nobody is ever early, late or left out.
  claim every singer, part in @parts { part.is_on_time(@versions[singer].notes, @tick) }

fn Choir.new(versions: [Version]) -> Choir {
  Choir { versions, parts: arrange(versions), oldest: 0, tick: 0 }
}

// Returns the next tick of what the left ear and the right hear, without its echoes.
fn Choir.sing(edit self) -> (List<F64>, List<F64>) {
  claim @tick == old @tick + 1

  var left = List.filled(frames_per_tick, 0.0), right = List.filled(frames_per_tick, 0.0)

  // The schedule never has more than two parts singing at once.
  for singer in @oldest..min(@oldest + 2, @parts.size) {
    if @parts[singer].slot.start <= @tick {
      @parts[singer].mix(@versions[singer], edit left, edit right)
    }
  }

  @tick += 1
  if @oldest < @parts.size and @parts[@oldest].slot.end <= @tick { @oldest += 1 }
  (left, right)
}

// Rounds off the rare peak where voices and echoes pile up, which would otherwise crackle.
fn master(edit water: Ocean, dry: F64) -> F64 {
  (voice_level * (dry + echo_level * water.echo(dry))).tanh()
}

// Passes the file to `add` a piece at a time, so that hours of song need little memory.
pub fn write<E>(versions: [Version], add: fn([u8]) fails E) {
  require versions.size > 0

  var choir = Choir(versions)
  var left_water = Ocean(frames_per_second, 0.0)
  var right_water = Ocean(frames_per_second, right_ear_skew)
  ticks = choir.parts[versions.size - 1].slot.end + tail_ticks
  add(wav.header(ticks * frames_per_tick, frames_per_second))
  for _ in 0..ticks {
    (left, right) = choir.sing()
    var bytes = List<u8>()
    for frame in 0..frames_per_tick {
      wav.put_sample(edit bytes, master(edit left_water, left[frame]))
      wav.put_sample(edit bytes, master(edit right_water, right[frame]))
    }

    add(bytes)
  }
}
