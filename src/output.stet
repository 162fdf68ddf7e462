// Checks that the image can safely be saved where `-o` says. The check changes no file.

must not panic

import cli
import io
import system { Disk }
import unix { FileInfo }

pub data NotReplaceable { path: Text }

pub NotReplaceable is Shown {
  fn text(self) -> Text {
    "{quoted_line(@path)}: this path can't replace its file all at once"
  }
}

// The path that `-o` names, and what was there before any input was read.
pub type Output { pub readonly file: cli.File, lookup: Lookup }

type Lookup = missing | found(io.Stat) | failed(io.Error)

// A lookup that fails is kept for `check` to report, since the inputs' mistakes come first.
pub fn Output.new(file: cli.File) -> Output {
  found = io.stat(file.path()) catch e { return Output { file, lookup: :failed(e) } }
  Output { file, lookup: if found is some(stat) { :found(stat) } else { :missing } }
}

pub fn Output.would_replace(self, input: Path) -> Bool {
  @lookup is :found(replaced) and io.stat(input) is some(found) and found.is_same_file(replaced)
}

// Refuses a path that couldn't be looked up, or where a failed save would leave part of an image.
pub fn Output.check(self) {
  claim if succeeds {
    any destination_of(file) returned found { file == @file and found != :file_in_place }
  }

  // No file changes, since the trial save is never finished, and the trial open makes no file.
  claim never uses files except [files.read, io.save_with, io.open_to_write]
  claim io.save_with never returned _
  claim before io.open_to_write(_, create, _) { not create }

  if @lookup is :failed(e) { fail e }
  match destination_of(@file) {
    :file_in_place => fail NotReplaceable { path: @file.text() }
    :file_at_once | :stream | :not_a_file | :unwritable => {}
  }
}

// What `io.save` would find at a path.
type Destination =
  | not_a_file     // A device, a pipe or a folder, which it writes directly or refuses.
  | file_at_once   // An ordinary path, whose file it replaces or makes all at once, or not at all.
  | stream         // A descriptor that leads where standard output or standard error does.
  | file_in_place  // Any other way to a regular file, old or new, which it would write directly.
  | unwritable     // A missing file that can't be made. The save fails, and says why.

// This fails with the system's reason for a file that's there, but can't be opened for writing.
fn destination_of(file: cli.File) -> Destination {
  path = file.path()
  if io.stat(path) is some(found) and found.kind != :file { return :not_a_file }
  if not is_written_directly(path) { return :file_at_once }
  if is_stream(path) { return :stream }
  _ = io.open_to_write(path, create: false) catch io.Error { reason: :missing | :not_folder, .. } {
    return if can_create(file) { :file_in_place } else { :unwritable }
  }

  :file_in_place
}

data Abandoned {}

// `io.save_with` refuses as invalid each path that `io.save` would write directly, however it's
// spelled. A save that's abandoned changes nothing, and the real one reports any other failure.
fn is_written_directly(path: Path) -> Bool {
  claim io.save_with never returned _

  io.save_with(path, _ => { fail Abandoned {} }) catch e {
    return e is io.Error { reason: :invalid, .. }
  }

  false
}

// A descriptor is a link, unlike a file's own name below a folder's descriptor.
fn is_stream(path: Path) -> Bool {
  (io.is_same_file(path, "/dev/stdout") or io.is_same_file(path, "/dev/stderr"))
    and io.stat_no_follow(path)?.kind == :link
}

// Whether a file could be made under this name, which is missing.
fn can_create(file: cli.File) -> Bool {
  target: Text = if Disk.save_target(file.path()) is :other(linked) { linked } else { file.text() }
  folder: Path = "{file.setting().parent_folder()}/"
  if target.ends_with("/") or FileInfo.check_access(folder, :write) is :failed(_) { return false }

  // These take no new files, even from root. A descriptor that isn't open is a name in /proc.
  place = "{io.real_path(folder)}/"
  not ["/proc/", "/sys/", "/dev/pts/"].any(top => place.starts_with(top))
}
