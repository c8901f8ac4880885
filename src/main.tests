// These tests run the real main on a simulated machine.
import server/scenarios { CommandResult, run_command }

fn with_song(text: Str, scene: fn()) {
  scenarios.run(main, autostart: false, files: [("song", text)], scene)
}

test "each version is printed" with scenarios {
  with_song("/3\nTonga: / > / /", () => {
    expect run_command("song") == CommandResult { stdout: "Humpback: /3\nTonga: /3 /3\n" }
  })
}

test "a mistake is reported with its place" with scenarios {
  with_song("/3\nTonga: / /", () => {
    expect run_command("song") == CommandResult {
      exit_code: 1,
      stderr: "whalesong: song:2:11: expected '>', and then what the island sings instead, but found the end of the line\n",
    }
  })
}

test "a journey that's too long is refused" with scenarios {
  with_song("~{"_".repeat(50_000)}\nTonga:", () => {
    expect run_command("song") == CommandResult {
      exit_code: 1,
      stderr: "whalesong: at Tonga, the journey outgrows the 6.7 hours that a WAV file can hold\n",
    }
  })
}

test "a missing song is reported" with scenarios {
  with_song("", () => {
    expect run_command("other")
      == CommandResult { exit_code: 2, stderr: "whalesong: \"other\": no such file or folder\n" }
  })
}
