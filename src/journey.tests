import ./listening
import ./songs { Chain, Phrase, pacific }

test "mistakes pile up, and a note keeps its last changer as its author" {
  versions = travel(chart.read("~3 /4 !2\nA: / > / /\nB:\nC: ?) > a%\nD: ~ > ~3"))
  expect log_book(versions) == """
    Humpback: ~3 /4 !2
    A: ~3 /4 /4 !2
    B: ~3 /4 /4 !2
    C: ~3 /4 /4 !8
    D: ~3 /4 /4 !8

    """
  expect versions[4].notes.map(note => note.author) == [0, 0, 1, 3]
}

test "a note that's changed back belongs to the island that changed it back" {
  versions = travel(chart.read("/3\nA: ? > ?%\nB: ? > ?%"))
  expect versions[2].notes == [Note { sound: versions[0].notes[0].sound, author: 2 }]
}

test "equal notes keep their own authors, inside a match and outside it" {
  versions = travel(chart.read("/3 / ~ /3 / !\nA: /5 > a3\nB: / / ! > a b !9"))
  expect song.written(versions[2].notes) == "/3 /3 ~5 /3 /3 !9"
  expect versions[2].notes.map(note => note.author) == [0, 1, 0, 0, 1, 2]
}

test "a note that could be either of two wears the color of the earlier" {
  versions = travel(chart.read("!5 !4 ~5\nA: !4 > !5\nB: ? ? ? > / / !5 ~5"))
  expect versions[1].notes.map(note => note.author) == [0, 1, 0]
  expect versions[2].notes.map(note => note.author) == [2, 2, 0, 0]
}

test "two islands that sing every phrase backwards give back the tune" (
  opening: Phrase,
  ending: Phrase,
) {
  versions = travel(chart.read("{songs.file(opening, ending, [])}\nA: (?*) > a<\nB: (?*) > a<"))
  expect song.written(versions[2].notes) == song.written(versions[0].notes)
}

test "choosing colors changes no note and no printed line" (
  opening: Phrase,
  chain: Chain,
  wishes: [NamedColor?; 4],
) {
  plain = travel(chart.read(songs.file(opening, [], chain)))
  colored = travel(chart.read(songs.file_with_colors(opening, chain, wishes)))
  expect colored.map(version => Version { ..version, chosen_color: none }) == plain
  expect log_book(colored) == log_book(plain)
}

test "choosing colors changes no sound, so an accent still goes by its island's place" {
  expect listening.record("~3 /4 !2\nA: ? > a+\nB: [{each(NamedColor.all).name}] ~ > ~ \\\nC:")
    == listening.record("~3 /4 !2\nA: ? > a+\nB: ~ > ~ \\\nC:")
}

test "a song can die out" {
  expect log_book(travel(chart.read("!\nA: ! >\nB: ? > a a")))
    == "Humpback: !5\nA: (silence)\nB: (silence)\n"
}

test "a song that doubles forever is stopped at the island that overfills the WAV" {
  var text = "~"
  for number in 1..=100 { text.add("\n{number}: ? > a a") }
  expect travel(chart.read(text)) fails TooLong { name: "16" }
}

test "a phrase that doubles is stopped there too, whatever its islands listen for" {
  var text = "~1 /2"
  for number in 1..=13 { text.add("\nIsle {number}: ?* > a a") }
  near_miss = "Fiji: ?* ?* ?* ?* ?* ! > a\nTonga: (?*) > a< !\nSamoa: (?*) > a a\nNiue:"
  expect travel(chart.read("{text}\n{near_miss}")) fails TooLong { name: "Samoa" }

  twenty_times = "Fiji: (?*) > ~1 a< /2 a\nTonga: ?* >{" a".repeat(20)}"
  expect travel(chart.read("{text}\n{twenty_times}")) fails TooLong { name: "Tonga" }
}

test "the longest song fits, and one more beat doesn't" {
  expect travel(chart.read("~" + "_".repeat(max_beats - 1))).size == 1
  expect travel(chart.read("~" + "_".repeat(max_beats))) fails TooLong { name: "Humpback" }
}

test "the example ends with none of the humpback's sounds, and one from every island with a habit" {
  versions = travel(chart.read(pacific))
  sounds = versions[versions.size - 1].notes.filter(note => not note.sound.is_rest())
  expect Set.of(sounds.map(note => note.author)) == Set.of([1, 2, 4, 5, 6, 7])
}
