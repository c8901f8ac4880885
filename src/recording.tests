import ./listening { level, listen, record }

fn beat(samples: [F64], number: Int) -> [F64] {
  samples[number * frames_per_beat..(number + 1) * frames_per_beat]
}

test "the header describes the file" {
  bytes = record("~\nA:")
  expect bytes.starts_with("RIFF") and bytes.le32(4) == u32(bytes.size - 8)
  expect bytes[8..40] == concat([
    "WAVEfmt ",
    [16, 0, 0, 0, 1, 0, 2, 0, 0x44, 0xac, 0, 0, 0x10, 0xb1, 2, 0, 4, 0, 16, 0],
    "data",
  ])
  expect bytes.le32(40) == u32(bytes.size - 44)
}

test "the longest journey fits in a WAV file" {
  frames = journey.max_beats * frames_per_beat + tail_ticks * frames_per_tick
  expect wav.header(frames, frames_per_second).le32(40) == u32(frames * 4)
}

test "the tune crosses from the left ear to the right" {
  // Each version has six beats and comes in four after the last, so its fourth beat is a solo.
  ears = listen(record("~_____\nA:\nB:\nC:\nD:"))
  shares = [3, 7, 11, 15, 19].map(number => {
    right = level(beat(ears.right, number))
    right / (right + level(beat(ears.left, number)))
  })

  expect shares[0] == 0.0 and shares[4] > 0.95
  for at in 1..5 { expect shares[at] > shares[at - 1] + 0.1 }
}

test "a song with no islands is as loud in one ear as in the other" {
  ears = listen(record("{each("~", "/", "\\", "!")}_"))
  (left, right) =
    (level(ears.left[..2 * frames_per_beat]), level(ears.right[..2 * frames_per_beat]))
  expect left > 0.04 and (right / left).is_near(1.0, 0.15)
}

test "in a long chain, each singer is further right than the last, and just as loud" {
  count = each(2, 3, 50, journey.max_beats)
  silent = Version { name: "", habit_as_written: "", notes: [] }
  parts = arrange(List.filled(count, silent))
  expect parts[0].right == 0.0 and parts[count - 1].left < 1e-9
  expect parts.all(part => part.left.hypot(part.right).is_near(1.0, 1e-9))
  expect every at in 1..count { parts[at].left < parts[at - 1].left }
  expect every at in 1..count { parts[at].right > parts[at - 1].right }
}

test "versions overlap, even if they start or end with rests" {
  ears = listen(record(each("~ ~ ~\nA:", ".__ ~ ~ ~ .___\nA:")))
  expect level(beat(ears.right, 1)) == 0.0
  expect level(beat(ears.left, 2)) > 0.1 and level(beat(ears.right, 2)) > 0.1
}

test "a song that dies out and comes back is still recorded" {
  ears = listen(record("~__\nA: ~ > .\nB: . > ~"))
  expect level(beat(ears.right, 4)) > 0.1
}

test "it never clips, and ends in silence" {
  ears = listen(record("~9__ !__ ~1__\nA:\nB:"))
  for ear in [ears.left, ears.right] {
    expect ear.all(sample => sample.abs() < 0.9)
    expect level(ear.last_items(1000)) < 0.001
  }
}
