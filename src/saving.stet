// Saves a journey in a folder, in place of the last one there, and never over the song's own file.
import file_details
import io
import ./journey { Version }
import ./recording
import ./score

pub data WouldOverwriteSong {}
pub data FolderMoved {}

// Each file is written as a draft, and then renamed. They're put in place in this order.
table Output | file: Str     | draft: Str {
  sound      | "journey.wav" | "journey.wav.unfinished"
  picture    | "score.svg"   | "score.svg.unfinished"
}

// Where a run saves. Another folder may be at `path` by now, so that's only used to follow links.
// `song_file` tells which file the song was read from, under whatever name it's found.
pub data Destination { folder: io.Folder, path: Path, song_file: io.Stat }

spec fn Destination.was_found_not_to_be_song(self, edited: io.Folder, name: Str) -> Bool {
  any io.Folder.stat(checked_folder, checked_name) returned found {
    identical(checked_folder, edited)
      and checked_name == name
      and not (found is some(file) and file.is_same_file(@song_file))
  }
}

pub fn Destination.save(self, versions: [Version]) {
  // Every change goes through the open folder, so one that has taken its place is safe.
  claim never uses files except [
    files.read,
    io.Folder.lock,
    io.Folder.remove,
    io.Folder.rename,
    io.Folder.stage_with,
    io.Folder.stage,
  ]

  // Nothing is replaced or removed unless it was found not to be the song's file.
  claim before io.Folder.remove(edited, name) { @was_found_not_to_be_song(edited, name) }
  claim before io.Folder.rename(edited, from, to) {
    @was_found_not_to_be_song(edited, from) and @was_found_not_to_be_song(edited, to)
  }

  // The score and the recording are made from the same versions.
  claim before recording.write(recorded, _) { recorded == versions }
  claim before score.draw(drawn) { drawn == versions }

  for output in Output.all { @refuse_if_song(output.file) }
  for output in Output.all { @refuse_if_song(output.draft) }

  // Runs take turns, so any drafts that are here were left by one that was stopped.
  _lock = @folder.lock()
  for output in Output.all { @folder.remove(output.draft) }

  // The last journey stays until all of the new one is on the disk.
  @write_drafts(versions)

  // The last score goes first and the new one comes last, so that a score never lies beside another
  // song's recording, even if this run is cut short.
  @folder.remove(Output.picture.file)
  for output in Output.all { @folder.rename(output.draft, output.file) }
}

fn Destination.write_drafts(self, versions: [Version]) {
  (sound, picture) = (Output.sound, Output.picture)
  (last_sound, last_picture) = (@lender_of_permissions(sound), @lender_of_permissions(picture))
  @folder.stage(last_picture, score.draw(versions), at: picture.draft)
  @folder.stage_with(last_sound, sound.draft, fill: add => recording.write(versions, add)) catch e {
    _ = @folder.remove(picture.draft) catch _ {}  // `e` is the failure to report.
    fail e
  }
}

// Returns the name of the file whose permissions a draft takes: the last output, or the file that
// it links to. Links are followed afresh, under the lock, since a run that had its turn while this
// one waited will have replaced them.
fn Destination.lender_of_permissions(self, output: Output) -> Text {
  // A link to nothing has none to lend. Staging gives the usual permissions if the name that it's
  // given is free, and the draft's own name is free, since old drafts were just removed.
  @follow_link(output.file) else output.draft
}

fn Destination.refuse_if_song(self, name: Str) {
  target = @follow_link(name) else name
  if @is_song(name) or @is_song(target) { fail WouldOverwriteSong {} }
}

fn Destination.is_song(self, name: Str) -> Bool {
  @folder.stat(name) is some(file) and file.is_same_file(@song_file)
}

// An open folder follows no link, so this returns the name in it that `name` leads to, or none for
// a link to nothing.
fn Destination.follow_link(self, name: Str) -> Text? {
  if @folder.stat(name)?.kind != :link { return name }
  target: Text? = file_details.resolve_inside_text(@path, name, :follow) catch e {
    if e.reason is not :missing { fail @folder.error(name, e.reason) }
    none
  }

  // That went by the path, so it may have been another folder's link.
  if not @is_still_at_its_path() { fail FolderMoved {} }
  target
}

fn Destination.is_still_at_its_path(self) -> Bool {
  io.stat(@path) is some(there) and @folder.stat() is some(held) and there.is_same_file(held)
}
