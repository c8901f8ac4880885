import ./listening
import ./songs { Chain, Phrase, journey_of, pacific }

test "mistakes pile up, and a note keeps its last changer as its author" {
  versions = journey_of("~3 /4 !2\nA: / > / /\nB:\nC: ?) > a%\nD: ~ > ~3")
  expect log_book(versions) == """
    Humpback: ~3 /4 !2
    A: ~3 /4 /4 !2
    B: ~3 /4 /4 !2
    C: ~3 /4 /4 !8
    D: ~3 /4 /4 !8

    """
  expect versions[4].notes.map(note => note.author) == [0, 0, 1, 3]
}

test "a note that's changed back belongs to the island that changed it back" {
  versions = journey_of("/3\nA: ? > ?%\nB: ? > ?%")
  expect versions[2].notes == [Note { sound: versions[0].notes[0].sound, author: 2 }]
}

test "equal notes keep their own authors, inside a match and outside it" {
  versions = journey_of("/3 / ~ /3 / !\nA: /5 > a3\nB: / / ! > a b !9")
  expect song.written(versions[2].notes) == "/3 /3 ~5 /3 /3 !9"
  expect versions[2].notes.map(note => note.author) == [0, 1, 0, 0, 1, 2]
}

test "a note that could be either of two wears the color of the earlier" {
  versions = journey_of("!5 !4 ~5\nA: !4 > !5\nB: ? ? ? > / / !5 ~5")
  expect versions[1].notes.map(note => note.author) == [0, 1, 0]
  expect versions[2].notes.map(note => note.author) == [2, 2, 0, 0]
}

test "two islands that sing every phrase backwards give back the tune" (
  opening: Phrase,
  ending: Phrase,
) {
  versions = journey_of("{songs.file(opening, ending, [])}\nA: (?*) > a<\nB: (?*) > a<")
  expect song.written(versions[2].notes) == song.written(versions[0].notes)
}

test "choosing colors changes no note and no printed line" (
  opening: Phrase,
  chain: Chain,
  wishes: [NamedColor?; 4],
) {
  plain = journey_of(songs.file(opening, [], chain))
  colored = journey_of(songs.file_with_colors(opening, chain, wishes))
  expect colored.map(version => Version { ..version, chosen_color: none }) == plain
  expect log_book(colored) == log_book(plain)
}

test "choosing colors changes no sound, so an accent still goes by its island's place" {
  expect listening.record("~3 /4 !2\nA: ? > a+\nB: [{each(NamedColor.all).name}] ~ > ~ \\\nC:")
    == listening.record("~3 /4 !2\nA: ? > a+\nB: ~ > ~ \\\nC:")
}

test "a song can die out" {
  expect log_book(journey_of("!\nA: ! >\nB: ? > a a"))
    == "Humpback: !5\nA: (silence)\nB: (silence)\n"
}

test "a song that doubles forever is stopped at the island that overfills the WAV" {
  expect journey_of("~" + songs.islands_with("? > a a", 100)) fails TooLong { name: "16" }
}

test "a phrase that doubles is stopped where it overfills the WAV, whatever islands listen for" {
  text = "~1 /2" + songs.islands_with("?* > a a", 13)
  near_miss = "Fiji: ?* ?* ?* ?* ?* ! > a\nTonga: (?*) > a< !\nSamoa: (?*) > a a\nNiue:"
  expect journey_of("{text}\n{near_miss}") fails TooLong { name: "Samoa" }

  twenty_times = "Fiji: (?*) > ~1 a< /2 a\nTonga: ?* >{" a".repeat(20)}"
  expect journey_of("{text}\n{twenty_times}") fails TooLong { name: "Tonga" }
}

test "the longest song fits, and one more beat doesn't" {
  expect journey_of("~" + "_".repeat(max_beats - 1)).size == 1
  expect journey_of("~" + "_".repeat(max_beats)) fails TooLong { name: "Humpback" }
}

test "the example ends with none of the humpback's sounds, and one from every island with a habit" {
  versions = journey_of(pacific)
  sounds = versions[versions.size - 1].notes.filter(note => not note.sound.is_rest())
  expect Set.of(sounds.map(note => note.author)) == Set.of([1, 2, 4, 5, 6, 7])
}
