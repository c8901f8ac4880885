// These tests run the real main on a simulated machine.
import server/scenarios {
  CommandResult, check_concurrent, main_host, read_file, read_file_bytes, run_command, write_file,
}
import file_details
import io
import sim
import ./listening
import ./looking

fn with_song(text: Str, scene: fn()) {
  scenarios.run(main, autostart: false, files: [("song", text)], scene)
}

fn expect_printed(text: Str, lines: Str) {
  with_song(text, () => {
    expect run_command("song out") == CommandResult { stdout: "{lines}\n" }
  })
}

fn expect_mistake(text: Str, message: Str) {
  with_song(text, () => {
    expect run_command("song out")
      == CommandResult { exit_code: 1, stderr: "whalesong: song:{message}\n" }
  })
}

fn expect_just_the_journey_of(text: Str, folder: Path = "out") {
  expect read_file("{folder}/score.svg") == looking.draw(text)
  expect read_file_bytes("{folder}/journey.wav") == listening.record(text)
  expect io.list_names(folder) == ["journey.wav", "score.svg"]
}

const earlier_song = "!7"

fn save_earlier_journey() {
  write_file("other", earlier_song)
  expect run_command("other out").exit_code == 0
}

// ---- The command

test "each version is printed, and the journey is saved" with scenarios {
  with_song("/3\nTonga: / > / /", () => {
    expect run_command("song out") == CommandResult { stdout: "Humpback: /3\nTonga: /3 /3\n" }
    expect_just_the_journey_of("/3\nTonga: / > / /")
  })
}

test "a wrong argument is refused" with scenarios {
  with_song("/3", () => {
    expect run_command(each("song", "song out more", "song song")).exit_code == 2
    expect read_file("song") == "/3"
  })
}

test "a missing song is reported" with scenarios {
  with_song("", () => {
    expect run_command("other out")
      == CommandResult { exit_code: 2, stderr: "whalesong: \"other\": no such file or folder\n" }
  })
}

test "a journey that's too long is refused" with scenarios {
  with_song("~{"_".repeat(50_000)}\nTonga:", () => {
    expect run_command("song out") == CommandResult {
      exit_code: 1,
      stderr: "whalesong: at Tonga, the journey outgrows the 6.7 hours that a WAV file can hold\n",
    }
  })
}

// ---- Lines and mistakes

test "a mistake is reported with its place" with scenarios {
  expect_mistake(
    "/3\nTonga: / /",
    "2:11: expected '>', and then what the island sings instead, but found the end of the line",
  )
}

test "a vertical tab or a form feed ends a comment" with scenarios {
  expect_printed(
    "~3 # low\u{c}/4\u{b}Fiji: / > / / # twice\u{b}Tonga: ~ > ! # clicks\u{c}Samoa:\n",
    "Humpback: ~3 /4\nFiji: ~3 /4 /4\nTonga: !3 /4 /4\nSamoa: !3 /4 /4",
  )
}

test "a vertical tab or a form feed counts as a line" with scenarios {
  expect_mistake(
    "~3 /4\u{c}Fiji:\u{b}Tonga: ~ > b\n",
    "3:12: 'b' is heard note 2, but this habit listens for 1 note",
  )
}

test "lines end in different ways, and the last needs no end" with scenarios {
  expect_printed(
    "~9_ /1\r\n\\9 # low\u{2028}Fiji: ? > a+% # up\rTonga: ? > a%+'_",
    "Humpback: ~9_ /1 \\9\nFiji: ~1_ \\8 /1\nTonga: ~9_ /3_ \\9_",
  )
}

test "a song of rests is refused, even if an island would give it a sound" with scenarios {
  expect_mistake(
    ". ._\nFiji: . > ~\n",
    "1:1: expected a song, such as '~3_ /5 ! !', above the islands",
  )
}

test "a line's leftmost mistake is reported, but a taken name comes last" with scenarios {
  taken_color = "Fiji has already chosen red, and no two islands share a color"
  bad_habit = "'b' is heard note 2, but this habit listens for 1 note"
  (line, message) = each(
    ("Rapa\tNui: [mauve]", "3:1: a name can't have a tab or a control character in it"),
    ("/Rapa\tNui: [red]", `3:1: a name can't begin with a mark: ~ / \ ! or .`),
    ("\u{200e}: [red]", "3:1: an island needs a name"),
    ("Tonga: [red] / > b", "3:8: {taken_color}"),
    ("FIJI: [red]", "3:7: {taken_color}"),
    ("FIJI: / > b", "3:11: {bad_habit}"),
    ("Humpback: / > b", "3:15: {bad_habit}"),
  )

  expect_mistake("~3 /4\nFiji: [red]\n{line}\n", message)
}

// ---- Habits

test "phrases are sung backwards, and repeated" with scenarios {
  text = """
    ~3_ /4 \\6 ._ !2 ~9__ . /1
    Fiji: (?*) > a<
    Tonga: (?*) > a<
    Samoa: (?*) > a .' a+
    """
  lines = """
    Humpback: ~3_ /4 \\6 ._ !2 ~9__ . /1
    Fiji: \\6 /4 ~3_ ._ ~9__ !2 . /1
    Tonga: ~3_ /4 \\6 ._ !2 ~9__ . /1
    Samoa: ~3_ /4 \\6 . ~4_ /5 \\7 ._ !2 ~9__ . !3 ~9__ . /1 . /2
    """
  expect_printed(text, lines)
}

test "runs share a phrase, each taking all that it can" with scenarios {
  text = """
    ~1 !2 /3 !4 \\5 !6 . !7 ~8 . /1 /2 /3 /4
    Fiji: ?* ! ?* > c b a
    Tonga: /* /*) > b% a
    Niue: ?* ?) > b a<<
    """
  lines = """
    Humpback: ~1 !2 /3 !4 \\5 !6 . !7 ~8 . /1 /2 /3 /4
    Fiji: \\5 !6 !4 ~1 !2 /3 . !7 ~8 . /1 /2 /3 /4
    Tonga: \\5 !6 !4 ~1 !2 /3 . !7 ~8 . \\6 /1 /2 /3
    Niue: /3 \\5 !6 !4 ~1 !2 . ~8 !7 . /3 \\6 /1 /2
    """
  expect_printed(text, lines)
}

test "a run is sung whole, or lends its last note" with scenarios {
  text = """
    !1 !2 !3 /2 /4_ ~7 !8 ~3_ ~3__ ~3 ~4_
    Fiji: ! !* > a
    Tonga: /* ~ > /%<_ \\ ~< !
    Samoa: ~3_* > ? / ~9'
    """
  lines = """
    Humpback: !1 !2 !3 /2 /4_ ~7 !8 ~3_ ~3__ ~3 ~4_
    Fiji: !1 /2 /4_ ~7 !8 ~3_ ~3__ ~3 ~4_
    Tonga: !1 \\6__ \\8_ \\7 ~7 !7 !8 ~3_ ~3__ ~3 ~4_
    Samoa: !1 \\6__ \\8_ \\7 ~7 !7 !8 ~3__ /3__ ~9 ~9 ~3 ~4_
    """
  expect_printed(text, lines)
}

test "runs can be dropped, and can be of rests" with scenarios {
  text = """
    !1 ~2 /3 . ._ ~4 !5 /6 . .__ \\7 \\8 . !9 ~1
    Fiji: (! ?* .* >
    Tonga: (?* .* ?*) > c b< a
    Samoa: ?* >
    Niue: .* >
    """
  lines = """
    Humpback: !1 ~2 /3 . ._ ~4 !5 /6 . .__ \\7 \\8 . !9 ~1
    Fiji: ~4 !5 /6 . .__ \\7 \\8 . !9 ~1
    Tonga: \\7 \\8 .__ . ~4 !5 /6 . !9 ~1
    Samoa: .__ . .
    Niue: (silence)
    """
  expect_printed(text, lines)
}

test "a mark on the right finds its note by the mark alone, and ? by its place" with scenarios {
  expect_printed(
    "~3 ~5__ /2\n\tFiji\t: ~3 ~5 > ~5\nTonga: ~ / > ? ? ?+\n",
    "Humpback: ~3 ~5__ /2\nFiji: ~5 /2\nTonga: ~5 /2 /3",
  )
}

test "a star on the right and a pitch for a run of rests are reported" with scenarios {
  (text, message) = each(
    (
      "~1 !2 !3\nFiji: !* > a*",
      `2:13: expected a note to sing: ~ / \ ! . ? or a letter, but found '*'`,
    ),
    ("~1 . . !3\nFiji: ~* .* > a b3", "2:18: a rest has no pitch"),
  )

  expect_mistake(text, message)
}

// ---- Colors

test "islands choose their colors" with scenarios {
  text = """
    ~3_ /4 /6 ~7_ . !6 \\5 ~2__
    Fiji: / > / /
    Tonga: [red] ? ?) > a% b%
    Samoa: [blue]   # has no habit
    """
  lines = """
    Humpback: ~3_ /4 /6 ~7_ . !6 \\5 ~2__
    Fiji: ~3_ /4 /4 /6 /6 ~7_ . !6 \\5 ~2__
    Tonga: ~3_ /4 /4 /6 \\4 ~3_ . !6 /5 ~8__
    Samoa: ~3_ /4 /4 /6 \\4 ~3_ . !6 /5 ~8__
    """
  with_song(text, () => {
    expect run_command("song out") == CommandResult { stdout: "{lines}\n" }
    svg = read_file("out/score.svg") else panic("the score was saved")
    expect looking.signs(svg).map(sign => sign.color)
      == ["#dfe9ff", "#19e3ff", "#ff2b2b", "#3d6dff"]
  })
}

test "spaces around a color are optional, and a name can have brackets" with scenarios {
  text = """
    ~1 /2 . !3 \\4
    Fiji:[orange](?*)>a<
    Tonga:    [violet]    ! >
    Niue [red]: / > /+
    """
  lines = """
    Humpback: ~1 /2 . !3 \\4
    Fiji: /2 ~1 . \\4 !3
    Tonga: /2 ~1 . \\4
    Niue [red]: /3 ~1 . \\4
    """
  expect_printed(text, lines)
}

test "all eight colors can be chosen at once" with scenarios {
  text = """
    ~1
    A: [red] ? > a+
    B: [blue] ? > a+
    C: [orange] ? > a+
    D: [violet] ? > a+
    E: [green] ? > a+
    F: [yellow] ? > a+
    G: [pink] ? > a+
    H: [cyan] ? > a+
    """
  expect_printed(text, "Humpback: ~1\nA: ~2\nB: ~3\nC: ~4\nD: ~5\nE: ~6\nF: ~7\nG: ~8\nH: ~9")
}

test "a wrong color, and a mistake after a right one, are reported" with scenarios {
  colors = "one of the colors [cyan] [pink] [yellow] [green] [violet] [orange] [blue] [red]"
  (islands, message) = each(
    ("Fiji: [mauve] / > / /", "2:7: expected {colors}"),
    ("Fiji: [Red]", "2:7: expected {colors}"),
    ("Fiji:\nTonga:  [red / > / /", "3:9: expected {colors}"),
    (
      "Fiji: [red] [blue] / > / /",
      "2:13: expected a note to listen for: ~ / \\ ! . or ?, but found '['",
    ),
    ("Fiji: [red] / > / b", "2:19: 'b' is heard note 2, but this habit listens for 1 note"),
  )

  expect_mistake("~1 /2\n{islands}\n", message)
}

test "a color that's chosen twice is reported with its first chooser" with scenarios {
  expect_mistake(
    "~3 /4\nFiji: [red]\nTonga:\nSamoa:  [red] ! >\n",
    "4:9: Fiji has already chosen red, and no two islands share a color",
  )
}

// ---- Names

test "a line that begins with a mark isn't taken for an island" with scenarios {
  (lines, line) =
    each(("!6 \\5 Fiji: / > / /", 2), ("!6 \\5 :", 2), ("Tonga: ~ > !\n  // Fiji: / > / /", 3))

  expect_mistake("~3 /4\n{lines}\n", "{line}:1: a name can't begin with a mark: ~ / \\ ! or .")
}

test "a name that looks like another singer's, or like none, is refused" with scenarios {
  (islands, message) = each(
    ("Fiji:\nHUMPBACK: / > / /", "3:1: the name HUMPBACK is taken by the whale"),
    (
      "Rapa Nui:\nFiji:\nrapa\u{a0}\u{200b} nui: / > / /",
      "4:1: there's already an island named rapa\u{a0}\u{200b} nui",
    ),
    ("\u{200b} \u{2060}: / > / /", "2:1: an island needs a name"),
  )

  expect_mistake("~3 /4\n{islands}\n", message)
}

test "a name with a direction mark is refused, though the mark doesn't show" with scenarios {
  expect_mistake(
    "~3 /4\nFi\u{200e}ji:\n",
    "2:1: a name can't have a tab or a control character in it",
  )
}

test "other names are accepted, and are printed and drawn as written" with scenarios {
  text = """
    ~3_ /4
    St. Helena: ~3_ > ~3_
    Humpback Rock: ~3_ / > a \\
    Rapa Nui / Easter Island:
    Kınalıada:
    KINALIADA:
    Bora\u{a0}Bo\u{200b}ra:
    """
  lines = """
    Humpback: ~3_ /4
    St. Helena: ~3__ /4
    Humpback Rock: ~3__ \\4
    Rapa Nui / Easter Island: ~3__ \\4
    Kınalıada: ~3__ \\4
    KINALIADA: ~3__ \\4
    Bora\u{a0}Bo\u{200b}ra: ~3__ \\4
    """
  with_song(text, () => {
    expect run_command("song out/.") == CommandResult { stdout: "{lines}\n" }
    svg = read_file("out/score.svg") else panic("the score was saved")
    expect looking.labels(svg, "name") == text.lines()[1..].map(line => "{line.cut(':').0}")
  })
}

// ---- Saving

test "a folder may end in a dot, whether or not it exists yet" with scenarios {
  (folder, place) = each(
    ("out/.", "out/"),
    ("out/./.", "out/"),
    ("out/new/.", "out/new/"),
    ("/here/out/.", "out/"),
    ("./.", ""),
  )

  with_song("/3", () => {
    if each(false, true) { write_file("{place}score.svg", "the last score") }
    expect run_command("song {folder}{each("/", "")}") == CommandResult { stdout: "Humpback: /3\n" }
    expect read_file("{place}score.svg") == looking.draw("/3")
    expect read_file_bytes("{place}journey.wav") == listening.record("/3")
  })
}

test "the song is never overwritten" with scenarios {
  with_song("", () => {
    name = each("journey.wav", "score.svg") + each("", ".unfinished")
    write_file(name, "~")
    expect run_command("{name} .") == CommandResult {
      exit_code: 2,
      stderr: "whalesong: saving in that folder would overwrite the song\n",
    }

    expect read_file(name) == "~"
  })
}

test "a song with a draft's name can only be saved in another folder" with scenarios {
  text = "~3 /4\nFiji: / > / /\n"
  with_song("", () => {
    write_file("out/score.svg.unfinished", text)
    expect run_command("out/score.svg.unfinished out") == CommandResult {
      exit_code: 2,
      stderr: "whalesong: saving in that folder would overwrite the song\n",
    }

    expect io.list_names("out") == ["score.svg.unfinished"]
    expect run_command("out/score.svg.unfinished elsewhere")
      == CommandResult { stdout: "Humpback: ~3 /4\nFiji: ~3 /4 /4\n" }
    expect read_file("out/score.svg.unfinished") == text
    expect_just_the_journey_of(text, "elsewhere")
  })
}

test "a link that leaves the folder is refused, even if it comes back" with scenarios {
  with_song("/3", () => {
    write_file("out/last", "the last score")
    file_details.make_symlink("../out/last", "out/score.svg")
    expect run_command("song out")
      == CommandResult { exit_code: 2, stderr: "whalesong: \"out/score.svg\": access is denied\n" }
    expect io.list_names("out") == ["last", "score.svg"]
  })
}

test "a song that's refused leaves the last journey as it was" with scenarios {
  with_song(each("/3 x", "~ ~\nA: ? > {"a".repeat(50_000)}"), () => {
    save_earlier_journey()
    expect run_command("song out").exit_code == 1
    expect_just_the_journey_of(earlier_song)
  })
}

test "wherever the room runs out, the folder has the last journey or the new one" with scenarios {
  // The new score and recording are both bigger than the last, so that neither fits in its place.
  longer = "/3 /3\nA:"
  (picture, sound) = (looking.draw(longer).size, listening.record(longer).size)
  room = each(0, picture / 2, picture, sound - 1, sound, sound + picture - 1, 2 * sound)
  with_song(longer, () => {
    save_earlier_journey()
    main_host().edit_disk(disk => { disk.free_bytes = room })
    exit_code = run_command("song out").exit_code
    expect exit_code == if room < sound + picture { 2 } else { 0 }
    expect_just_the_journey_of(if exit_code == 0 { longer } else { earlier_song })
  })
}

test "whatever fails, a score never lies beside another song's recording" with scenarios {
  with_song("/3", () => {
    save_earlier_journey()
    outcome = simulate(() => run_command("song out"))
    picture = read_file("out/score.svg")
    if outcome.exit_code == 0 { expect picture == looking.draw("/3") }
    if picture is not none {
      text = if picture == looking.draw("/3") { "/3" } else { earlier_song }
      expect picture == looking.draw(text)
      expect read_file_bytes("out/journey.wav") == listening.record(text)
    }
  })
}

test "two runs into one folder leave one song's score and recording" with scenarios {
  with_song("/3", () => {
    write_file("other", "!7")
    check_concurrent("song out", "other out")
  })
}

// ---- Saving while the folder is replaced

// Runs the command, and before one of its file operations moves out to old, and new to out. Each
// operation is tried but the first, since until that one the run has no folder.
fn run_while_folder_is_replaced(command: Str, last_operation: Int = 80) -> CommandResult {
  operation = each(2..=last_operation)
  (outcome, replaced) =
    sim.pause_at_file_operation(operation, 1m, () => run_command(command), _ => replace_folder())

  if operation == last_operation { expect replaced is none }  // So no operation was left out.
  if replaced is none { replace_folder() }
  outcome
}

fn replace_folder() {
  io.rename("out", "old")
  io.rename("new", "out")
}

test "whenever its folder is replaced, a run finishes in the moved one" with scenarios {
  names: List<Text> = ["journey.wav", "journey.wav.unfinished", "score.svg", "score.svg.unfinished"]
  with_song("/3", () => {
    for name in names {
      write_file("out/{name}", "the last run's")
      write_file("new/{name}", "another run's {name}")
    }

    outcome = run_while_folder_is_replaced("song out")
    expect io.list_names("out") == names
    for name in names { expect read_file("out/{name}") == "another run's {name}" }
    expect outcome == CommandResult { stdout: "Humpback: /3\n" }
    expect_just_the_journey_of("/3", "old")
  })
}

test "whenever its folder is replaced, a linked score lends its own permissions" with scenarios {
  run_as_written()
  with_song("/3", () => {
    write_file("out/private", "the last score")
    file_details.chmod("out/private", 0o600)
    file_details.make_symlink("private", "out/score.svg")
    write_file("new/public", "another run's")
    file_details.make_symlink("public", "new/score.svg")

    outcome = run_while_folder_is_replaced("song out", last_operation: 130)
    expect io.list_names("out") == ["public", "score.svg"]
    expect io.read_text("out/score.svg") == "another run's"
    expect file_details.metadata("old/score.svg", follow: true)?.mode == 0o600
    if outcome.exit_code == 0 {
      expect read_file("old/score.svg") == looking.draw("/3")
      expect read_file_bytes("old/journey.wav") == listening.record("/3")
    } else {
      expect outcome == CommandResult {
        exit_code: 2,
        stderr: "whalesong: the folder was moved during the run\n",
      }

      expect io.list_names("old") == ["private", "score.svg"]
      expect io.read_text("old/score.svg") == "the last score"
    }
  })
}

test "a song that's moved along with the folder isn't overwritten" with scenarios {
  with_song("", () => {
    write_file("out/score.svg", "~")
    write_file("new/journey.wav", "another run's")
    expect run_while_folder_is_replaced("out/score.svg out").exit_code == 2
    expect read_file("old/score.svg") == "~"
  })
}
