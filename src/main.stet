import cli
import io
import system
import ./chart
import ./journey
import ./notation
import ./saving { Destination }

// Sends a whale song east along a chain of islands, each of which mishears it in its own way.
data Options {
  song: cli.File,    // the song's marks, and below them a line for each island
  folder: cli.File,  // where to save score.svg and journey.wav
}

Options is cli.Cli { song as "SONG", folder as "FOLDER" }

// Only `save` changes files, and its claims say that it spares the song's.
claim never uses files except [
  files.read,
  io.Folder.open_to_edit,
  io.Folder.open_or_create,
  Destination.save,
]

// A song that's refused makes no folder.
claim before io.Folder.open_or_create(_) { journey.travel returned _ }

fn run(options: Options) {
  // The file that's protected is the one that was read, and a song that's refused saves nothing.
  claim before Destination.save(destination, versions) {
    (any io.stat(path) returned found {
      found == destination.song_file and io.read_text(path, _) returned _
    }) and any journey.travel(_) returned traveled { traveled == versions }
  }

  // Reading the song can take a while, so a folder that's already there is held from the start.
  // Any trouble with it is met again below, after any mistake in the song.
  (song_path, folder_path) = (options.song.path(), options.folder.path())
  existing: io.Folder? = io.Folder.open_to_edit(folder_path) catch _ { none }

  song_file = io.stat(song_path) else fail io.error(song_path, :missing)
  versions = journey.travel(chart.read(io.read_text(song_path)))
  folder = existing else io.Folder.open_or_create(folder_path)
  destination = Destination { folder, path: folder_path, song_file }
  destination.save(versions)
  io.write_stdout(journey.log_book(versions))
}

fn report(exit_code: u8, message: Str) -> u8 {
  io.report(exit_code, "whalesong: {system.unquoted_line(message)}")
}

fn main() -> u8 {
  options = cli.read<Options>("whalesong") catch e { return cli.report(e) }
  run(options) catch e {
    return match e {
      notation.Mistake(mistake) =>
        report(1, "{options.song.text()}:{mistake.line}:{mistake.column}: {mistake.message}")
      journey.TooLong(too_long) =>
        report(1, "at {too_long.name}, the journey outgrows the 6.7 hours that a WAV file can hold")
      saving.WouldOverwriteSong(_) => report(2, "saving in that folder would overwrite the song")
      saving.FolderMoved(_) => report(2, "the folder was moved during the run")
      io.Error(error) => report(2, "{error}")
    }
  }

  0
}
