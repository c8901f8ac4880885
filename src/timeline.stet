// When and where each version is heard. Time is counted in ticks, which are half beats.
import ./song { Beats, Note, Singer, onset }

pub const ticks_per_beat = 2

// The notes from a version's first sound to its last. Rests outside those take no time in the
// recording, or two versions might overlap only in silence.
pub data Passage { first_note: Size, beats: Beats }

// It starts as one sound begins and ends as one ends, and there's none outside it.
pub spec fn Passage.spans_the_sounds(self, notes: [Note]) -> Bool {
  if @first_note >= notes.size or notes[@first_note].sound.is_rest() { return false }
  any last in @first_note..notes.size {
    not notes[last].sound.is_rest()
      and onset(notes, last + 1) == onset(notes, @first_note) + @beats
      and every at, note in notes { note.sound.is_rest() or @first_note <= at <= last }
  }
}

pub fn passage(notes: [Note]) -> Passage? {
  claim (result is none) == notes.all(note => note.sound.is_rest())
  claim if result is some(found) { found.spans_the_sounds(notes) }

  first = try notes.find_where(note => not note.sound.is_rest())
  last = try notes.find_last_where(note => not note.sound.is_rest())
  Passage { first_note: first, beats: notes[first..last + 1].sum(note => note.sound.beats) }
}

pub data Slot { start: Int, end: Int }

// Two versions share a third of the shorter one, in whole beats if there's room for one.
fn overlap(earlier: Beats, later: Beats) -> Int { max(min(earlier, later) / 3 * ticks_per_beat, 1) }

pub fn schedule(lengths: [Beats]) -> List<Slot> {
  claim result.size == lengths.size
  claim every at, slot in result {
    slot.start >= 0 and slot.end - slot.start == lengths[at] * ticks_per_beat
  }

  claim if result.size > 0 { result[0].start == 0 }

  // Each version comes in while the last is still singing, and outlasts it.
  claim every at in 1..result.size {
    result[at - 1].start < result[at].start < result[at - 1].end < result[at].end
  }

  // It never turns into a crowd.
  claim every at in 2..result.size { result[at - 2].end <= result[at].start }

  var slots = List<Slot>()
  for at, beats in lengths {
    start = if at == 0 { 0 } else { slots[at - 1].end - overlap(lengths[at - 1], beats) }
    slots.push(Slot { start, end: start + beats * ticks_per_beat })
  }

  slots
}

// Returns 0 for the humpback, in the far west, and 1 for the last island.
pub fn eastness(singer: Singer, singer_count: Size) -> F64 {
  F64(singer) / F64(max(singer_count - 1, 1))
}

expect schedule([9, 12, 1])
  == [Slot { start: 0, end: 18 }, Slot { start: 12, end: 36 }, Slot { start: 35, end: 37 }]
