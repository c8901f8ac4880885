import cli
import io
import system
import ./chart
import ./journey
import ./notation
import ./recording
import ./score

// Sends a whale song east along a chain of islands, each of which mishears it in its own way.
data Options {
  song: cli.File,    // the song's marks, and below them a line for each island
  folder: cli.File,  // where to save score.svg and journey.wav
}

Options is cli.Cli { song as "SONG", folder as "FOLDER" }

data WouldOverwriteSong {}

fn protect(song: Path, output: Path) {
  if io.is_same_file(song, output) { fail WouldOverwriteSong {} }
}

// Nothing is replaced or removed unless it was found not to be the song's file.
claim never uses files except [files.read, save]

fn save(versions: [journey.Version], song: Path, folder: Path) {
  claim never uses files except [
    files.read,
    io.Folder.open_or_create,
    io.Folder.lock,
    io.remove,
    io.rename,
    io.stage_with,
    io.stage,
  ]
  claim before io.remove(path, _) { io.is_same_file(song, path) returned false }
  claim before io.rename(from, to, _) {
    io.is_same_file(song, from) returned false and io.is_same_file(song, to) returned false
  }

  // The score and the recording are made from the same versions.
  claim before recording.write(recorded, _) { recorded == versions }
  claim before score.draw(drawn) { drawn == versions }

  sound: Path = "{folder}/journey.wav"
  picture: Path = "{folder}/score.svg"
  sound_draft: Path = "{folder}/journey.wav.unfinished"
  picture_draft: Path = "{folder}/score.svg.unfinished"
  protect(song, sound)
  protect(song, picture)
  protect(song, sound_draft)
  protect(song, picture_draft)

  // Runs take turns, so any drafts that are here were left by one that was stopped.
  _lock = io.Folder.open_or_create(folder).lock()
  io.remove(sound_draft)
  io.remove(picture_draft)

  // The last journey stays until all of the new one is on the disk.
  io.stage(picture, score.draw(versions), at: picture_draft)
  io.stage_with(sound, sound_draft, fill: add => recording.write(versions, add)) catch e {
    _ = io.remove(picture_draft) catch _ {}  // `e` is the failure to report.
    fail e
  }

  // A score must never lie beside another song's recording, even if this run is cut short.
  io.remove(picture)
  io.rename(sound_draft, sound)
  io.rename(picture_draft, picture)
}

fn run(options: Options) {
  // The file that's protected is the one that was read, and a song that's refused saves nothing.
  claim before save(versions, song, _) {
    io.read_text(song, _) returned _
      and any journey.travel(_) returned traveled { traveled == versions }
  }

  versions = journey.travel(chart.read(io.read_text(options.song.path())))
  save(versions, options.song.path(), options.folder.path())
  io.write_stdout(journey.log_book(versions))
}

fn report(exit_code: u8, message: Str) -> u8 {
  io.report(exit_code, "whalesong: {system.unquoted_line(message)}")
}

fn main() -> u8 {
  options = cli.read<Options>("whalesong") catch e { return cli.report(e) }
  run(options) catch e {
    return match e {
      notation.Mistake(mistake) =>
        report(1, "{options.song.text()}:{mistake.line}:{mistake.column}: {mistake.message}")
      journey.TooLong(too_long) =>
        report(1, "at {too_long.name}, the journey outgrows the 6.7 hours that a WAV file can hold")
      WouldOverwriteSong(_) => report(2, "saving in that folder would overwrite the song")
      io.Error(error) => report(2, "{error}")
    }
  }

  0
}
