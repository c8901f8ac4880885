import math { tau }
import ./listening { Ears, level, listen, record }
import ./looking
import ./songs { Chain, Phrase }

fn beat(samples: [F64], number: Int) -> [F64] {
  samples[number * frames_per_beat..(number + 1) * frames_per_beat]
}

test "the header describes the file" {
  bytes = record("~\nA:")
  expect bytes.starts_with("RIFF") and bytes.le32(4) == u32(bytes.size - 8)
  expect bytes[8..40] == concat([
    "WAVEfmt ",
    [16, 0, 0, 0, 1, 0, 2, 0, 0x44, 0xac, 0, 0, 0x10, 0xb1, 2, 0, 4, 0, 16, 0],
    "data",
  ])
  expect bytes.le32(40) == u32(bytes.size - 44)
}

test "the longest journey fits in a WAV file" {
  frames = journey.max_beats * frames_per_beat + tail_ticks * frames_per_tick
  expect wav.header(frames, frames_per_second).le32(40) == u32(frames * 4)
}

test "the tune crosses from the left ear to the right" {
  // Each version has six beats and comes in four after the last, so its fourth beat is a solo.
  ears = listen(record("~_____\nA:\nB:\nC:\nD:"))
  shares = [3, 7, 11, 15, 19].map(number => {
    right = level(beat(ears.right, number))
    right / (right + level(beat(ears.left, number)))
  })

  expect shares[0] == 0.0 and shares[4] > 0.95
  for at in 1..5 { expect shares[at] > shares[at - 1] + 0.1 }
}

test "a song with no islands is as loud in one ear as in the other" {
  ears = listen(record("{each("~", "/", "\\", "!")}_"))
  (left, right) =
    (level(ears.left[..2 * frames_per_beat]), level(ears.right[..2 * frames_per_beat]))
  expect left > 0.04 and (right / left).is_near(1.0, 0.15)
}

test "in a long chain, each singer is further right than the last, and just as loud" {
  count = each(2, 3, 50, journey.max_beats)
  silent = Version { name: "", habit_as_written: "", notes: [] }
  parts = arrange(List.filled(count, silent))
  expect parts[0].right == 0.0 and parts[count - 1].left < 1e-9
  expect parts.all(part => part.left.hypot(part.right).is_near(1.0, 1e-9))
  expect every at in 1..count { parts[at].left < parts[at - 1].left }
  expect every at in 1..count { parts[at].right > parts[at - 1].right }
}

test "versions overlap, even if they start or end with rests" {
  ears = listen(record(each("~ ~ ~\nA:", ".__ ~ ~ ~ .___\nA:")))
  expect level(beat(ears.right, 1)) == 0.0
  expect level(beat(ears.left, 2)) > 0.1 and level(beat(ears.right, 2)) > 0.1
}

test "a song that dies out and comes back is still recorded" {
  ears = listen(record("~__\nA: ~ > .\nB: . > ~"))
  expect level(beat(ears.right, 4)) > 0.1
}

test "it never clips, and ends in silence" {
  ears = listen(record("~9__ !__ ~1__\nA:\nB:"))
  for ear in [ears.left, ears.right] {
    expect ear.all(sample => sample.abs() < 0.9)
    expect level(ear.last_items(1000)) < 0.001
  }
}

// Returns each note sung by itself, end to end, without the rests at either end.
fn solo(notes: [Note]) -> List<F64> {
  first =
    notes.find_where(note => not note.sound.is_rest()) else return List.filled(frames_per_beat, 0.0)
  last = notes.find_last_where(note => not note.sound.is_rest()) else panic("there's a first")
  var samples = List<F64>()
  for note in notes[first..last + 1] {
    var singing = Voice(0)
    for _ in 0..note.sound.beats * frames_per_beat / frames_per_step {
      samples.extend(singing.sing([note]))
    }
  }

  samples
}

// A plain mixer, written from NOTES.md. It lays each whole version onto the tape, in its place.
fn play(versions: [List<Note>]) -> Ears {
  var tape = Ears { left: [], right: [] }, previous_size = 0
  for singer, notes in versions {
    samples = solo(notes)
    shared_beats = min(samples.size, previous_size) / frames_per_beat / 3
    shared = if shared_beats > 0 { shared_beats * frames_per_beat } else { frames_per_beat / 2 }
    start = if singer == 0 { 0 } else { tape.left.size - shared }
    angle = if versions.size == 1 {
      pi / 4.0
    } else {
      pi / 2.0 * F64(singer) / F64(versions.size - 1)
    }

    (left, right) = (angle.cos(), angle.sin())
    tape.left.grow_to(start + samples.size, 0.0)
    tape.right.grow_to(start + samples.size, 0.0)
    for frame, sample in samples {
      tape.left[start + frame] += left * sample
      tape.right[start + frame] += right * sample
    }

    previous_size = samples.size
  }

  tape.left.grow_by(10 * frames_per_beat, 0.0)
  tape.right.grow_by(10 * frames_per_beat, 0.0)
  Ears { left: under_water(tape.left, 0.0), right: under_water(tape.right, right_ear_skew) }
}

fn under_water(dry: [F64], skew: F64) -> List<F64> {
  var water = Ocean(frames_per_second, skew), wet = List<F64>()
  for sample in dry { wet.push(master(edit water, sample)) }
  wet
}

// Every sample is compared, so a sound that isn't drawn fails as surely as one that isn't heard.
fn expect_the_score_and_nothing_else(text: Str) {
  played = play(looking.read_back(text))
  heard = listen(record(text))
  expect heard.left.size == played.left.size
  for frame in 0..heard.left.size {
    expect heard.left[frame].is_near(played.left[frame], 1e-4)
    expect heard.right[frame].is_near(played.right[frame], 1e-4)
  }
}

test "the example's recording is its score played back, and nothing else" {
  set_time_limit(120s)
  expect_the_score_and_nothing_else(songs.pacific)
}

test "with no islands, silent ones or many, the recording is the score played back" {
  expect_the_score_and_nothing_else(
    each(
      ". ~3_ . !_ .",
      "~ . /\nA: ? >\nB: . >\nC:",
      "._ ~__ .\nA: ~ > .\nB: . > ~",
      "!" + songs.islands_with("? > a%+", 40),
    )
  )
}

test "any short journey's recording is its score played back, and nothing else" (
  opening: Phrase,
  ending: Phrase,
  chain: Chain,
) {
  set_time_limit(120s)
  expect_the_score_and_nothing_else(songs.file(opening, ending, chain))
}

test "the water makes no sound of its own" {
  skew = each(0.0, right_ear_skew)
  expect level(under_water(List.filled(frames_per_second, 0.0), skew)) < 1e-12

  // Once the echoes have built up, a steady note comes out repeating at its own period.
  period = each(100, 200, 450)
  note =
    List.filled_by(4 * frames_per_second, frame => 0.5 * (tau * F64(frame) / F64(period)).sin())
  wet = under_water(note, skew).last_items(frames_per_second)
  expect level(wet) > 0.1
  expect every at in period..wet.size { wet[at].is_near(wet[at - period], 0.001) }
}
