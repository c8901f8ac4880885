import ./model { Made }

// Two sounds and few notes, so that ties are common and the model can try every choice.
type Heard = List<Bool> where 1 <= it.size <= 6
type Answer = List<(Bool, u8, Bool)> where it.size <= 7

fn click(is_high: Bool) -> Sound {
  Sound(:click, if is_high { 9 } else { 1 }, 1)
}

fn expect_the_models_colors(pitches: [Bool], answer: [Sung]) {
  // Each heard note has an author of its own, so a color shows just which note was kept.
  heard = List.filled_by(pitches.size, at => Note { sound: click(pitches[at]), author: at })
  made = answer.map(sung => Made {
    sound: sung.sound,
    source: sung.source,
    can_be_any: sung.is_spelled_out,
  })

  expect attribute(heard, answer, 99) == model.colored(heard, made, 99)
}

test "the colors are the best of all the ways to keep notes" (pitches: Heard, drawn: Answer) {
  expect_the_models_colors(pitches, drawn.map(((is_high, source, is_spelled_out)) => Sung {
    sound: click(is_high),
    source: Int(source) % pitches.size,
    is_spelled_out,
  }))
}

test "every answer of two or four notes to three heard ones has the slow model's colors" {
  var kinds = List<Sung>()
  for source in 0..3 {
    for is_high in [false, true] {
      for is_spelled_out in [false, true] {
        kinds.push(Sung { sound: click(is_high), source, is_spelled_out })
      }
    }
  }

  pitches = [false, each(false, true), each(false, true)]
  size = each(2, 4)
  for number in 0..kinds.size.pow(size) {
    answer = List.filled_by(size, place => kinds[number / kinds.size.pow(place) % kinds.size])
    expect_the_models_colors(pitches, answer)
  }
}

test "each note of a very long phrase is kept by its first copy that's in order" {
  size = 29_000
  heard = List.filled_by(size, at => Note { sound: click(at % 3 == 0), author: at })
  phrase =
    List.filled_by(size, at => Sung { sound: heard[at].sound, source: at, is_spelled_out: false })

  own = heard.map(note => Note { ..note, author: size })
  expect attribute(heard, phrase + phrase, size) == heard + own

  mirrored = own[1..].reversed() + heard[..1] + own[..1] + heard[1..]
  expect attribute(heard, phrase.reversed() + phrase, size) == mirrored
}
