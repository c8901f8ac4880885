import cli
import file_details
import io
import system
import ./chart
import ./journey
import ./notation
import ./recording
import ./score

// Sends a whale song east along a chain of islands, each of which mishears it in its own way.
data Options {
  song: cli.File,    // the song's marks, and below them a line for each island
  folder: cli.File,  // where to save score.svg and journey.wav
}

Options is cli.Cli { song as "SONG", folder as "FOLDER" }

data WouldOverwriteSong {}
data FolderMoved {}

fn is_song(song: io.Stat, folder: io.Folder, name: Str) -> Bool {
  folder.stat(name) is some(file) and file.is_same_file(song)
}

fn is_still_at(folder: io.Folder, path: Path) -> Bool {
  io.stat(path) is some(there) and folder.stat() is some(held) and there.is_same_file(held)
}

// An open folder follows no link, so this returns the name in it that `name` leads to, or none for
// a link to nothing.
fn follow_link(folder: io.Folder, folder_path: Path, name: Str) -> Text? {
  if folder.stat(name)?.kind != :link { return name }
  target: Text? = file_details.resolve_inside_text(folder_path, name, :follow) catch e {
    if e.reason is not :missing { fail folder.error(name, e.reason) }
    none
  }

  // That went by the path, so it may have been another folder's link.
  if not is_still_at(folder, folder_path) { fail FolderMoved {} }
  target
}

fn protect(song: io.Stat, folder: io.Folder, folder_path: Path, name: Str) {
  target = follow_link(folder, folder_path, name) else name
  if is_song(song, folder, name) or is_song(song, folder, target) { fail WouldOverwriteSong {} }
}

spec fn was_found_not_to_be(song: io.Stat, folder: io.Folder, name: Str) -> Bool {
  any io.Folder.stat(checked_folder, checked_name) returned found {
    identical(checked_folder, folder)
      and checked_name == name
      and not (found is some(file) and file.is_same_file(song))
  }
}

// Nothing is replaced or removed unless it was found not to be the song's file.
claim never uses files except [files.read, io.Folder.open_to_edit, io.Folder.open_or_create, save]

// A song that's refused makes no folder.
claim before io.Folder.open_or_create(_) { journey.travel returned _ }

fn save(versions: [journey.Version], song: io.Stat, folder: io.Folder, folder_path: Path) {
  // Every change goes through the open folder, since another one may be at its path by now.
  claim never uses files except [
    files.read,
    io.Folder.lock,
    io.Folder.remove,
    io.Folder.rename,
    io.Folder.stage_with,
    io.Folder.stage,
  ]
  claim before io.Folder.remove(edited, name) { was_found_not_to_be(song, edited, name) }
  claim before io.Folder.rename(edited, from, to) {
    was_found_not_to_be(song, edited, from) and was_found_not_to_be(song, edited, to)
  }

  // The score and the recording are made from the same versions.
  claim before recording.write(recorded, _) { recorded == versions }
  claim before score.draw(drawn) { drawn == versions }

  (sound, sound_draft) = ("journey.wav", "journey.wav.unfinished")
  (picture, picture_draft) = ("score.svg", "score.svg.unfinished")
  protect(song, folder, folder_path, sound)
  protect(song, folder, folder_path, picture)
  protect(song, folder, folder_path, sound_draft)
  protect(song, folder, folder_path, picture_draft)

  // Runs take turns, so any drafts that are here were left by one that was stopped.
  _lock = folder.lock()
  folder.remove(sound_draft)
  folder.remove(picture_draft)

  // A draft takes the permissions of the last file. If there's none, its own free name stands in.
  last_sound = follow_link(folder, folder_path, sound) else sound_draft
  last_picture = follow_link(folder, folder_path, picture) else picture_draft

  // The last journey stays until all of the new one is on the disk.
  folder.stage(last_picture, score.draw(versions), at: picture_draft)
  folder.stage_with(last_sound, sound_draft, fill: add => recording.write(versions, add)) catch e {
    _ = folder.remove(picture_draft) catch _ {}  // `e` is the failure to report.
    fail e
  }

  // A score must never lie beside another song's recording, even if this run is cut short.
  folder.remove(picture)
  folder.rename(sound_draft, sound)
  folder.rename(picture_draft, picture)
}

fn run(options: Options) {
  // The file that's protected is the one that was read, and a song that's refused saves nothing.
  claim before save(versions, song, _, _) {
    (any io.stat(path) returned found { found == song and io.read_text(path, _) returned _ })
      and any journey.travel(_) returned traveled { traveled == versions }
  }

  // Reading the song can take a while, so a folder that's already there is held from the start.
  // Any trouble with it is met again below, after any mistake in the song.
  (song_path, folder_path) = (options.song.path(), options.folder.path())
  existing: io.Folder? = io.Folder.open_to_edit(folder_path) catch _ { none }

  song = io.stat(song_path) else fail io.error(song_path, :missing)
  versions = journey.travel(chart.read(io.read_text(song_path)))
  folder = existing else io.Folder.open_or_create(folder_path)
  save(versions, song, folder, folder_path)
  io.write_stdout(journey.log_book(versions))
}

fn report(exit_code: u8, message: Str) -> u8 {
  io.report(exit_code, "whalesong: {system.unquoted_line(message)}")
}

fn main() -> u8 {
  options = cli.read<Options>("whalesong") catch e { return cli.report(e) }
  run(options) catch e {
    return match e {
      notation.Mistake(mistake) =>
        report(1, "{options.song.text()}:{mistake.line}:{mistake.column}: {mistake.message}")
      journey.TooLong(too_long) =>
        report(1, "at {too_long.name}, the journey outgrows the 6.7 hours that a WAV file can hold")
      WouldOverwriteSong(_) => report(2, "saving in that folder would overwrite the song")
      FolderMoved(_) => report(2, "the folder was moved during the run")
      io.Error(error) => report(2, "{error}")
    }
  }

  0
}
