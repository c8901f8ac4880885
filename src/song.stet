// What a song is made of.

pub table Mark | symbol: Char {
  moan         | '~'
  rise         | '/'
  fall         | '\\'
  click        | '!'
  rest         | '.'
}

pub type Pitch = Int where 1 <= it <= 9
pub type Beats = Int where it >= 1

pub const middle_pitch = 5

// A rest has no pitch to hear, so all rests have the same one, and equal rests compare equal.
pub data Sound { mark: Mark, pitch: Pitch, beats: Beats }
  where mark is not :rest or pitch == middle_pitch

pub fn Sound.new(mark: Mark, pitch: Pitch, beats: Beats) -> Sound {
  Sound { mark, pitch: if mark is :rest { middle_pitch } else { pitch }, beats }
}

pub fn Sound.is_rest(self) -> Bool { @mark is :rest }

pub fn Sound.upside_down(self) -> Sound {
  mark: Mark = match @mark {
    :rise => :fall
    :fall => :rise
    :moan | :click | :rest => @mark
  }

  Sound(mark, 2 * middle_pitch - @pitch, @beats)
}

pub proof fn upside_down_twice_is_upright(sound: Sound) {
  claim sound.upside_down().upside_down() == sound
}

// Returns the sound as it's typed in a song.
pub fn Sound.written(self) -> Text {
  pitch = if @is_rest() { "" } else { "{@pitch}" }
  "{@mark.symbol}{pitch}{"_".repeat(@beats - 1)}"
}

// Singers are numbered from west to east. The humpback is first, and the islands follow.
pub type Singer = Size

pub const humpback = 0
pub const humpback_name = "Humpback"

// The author is whoever last changed the note.
pub data Note { sound: Sound, author: Singer }

pub spec fn beats_in(notes: [Note]) -> Int {
  claim result >= notes.size

  notes.sum(note => note.sound.beats)
}

// The beat on which the note at `at` begins. The tubes and the voice are both held to this.
pub spec fn onset(notes: [Note], at: Int) -> Int {
  require 0 <= at <= notes.size

  beats_in(notes[..at])
}

pub fn written(notes: [Note]) -> Text { notes.map(note => note.sound.written()).join(" ") }

expect Sound(:rise, 2, 3).upside_down().written() == `\8__`
expect Sound(:rest, 2, 2).written() == "._"
