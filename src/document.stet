// The editor and its file. The file holds only the sign's text, since that gives the grid back.
import file_details
import io
import unix { FileInfo }
import ./app { App }
import ./reading
import ./week { Week }

pub type NotSaved =
  | failed(io.Error)
  | not_a_sign          // The file holds something else, so it's left alone.
  | another_sign(Week)  // The file held this grid, so she's warned before it's replaced.

pub type Document {
  pub app: App,
  pub readonly path: Path,
  // The grid that she opened or last put in the file, or none if there's no file yet.
  pub readonly saved: Week?,
  // Why the last save didn't work, if it didn't.
  pub readonly not_saved: NotSaved? = none,
}
  claim every method { @path == old @path }

pub fn Document.new(path: Path, saved: Week?) -> Document {
  Document { app: App(saved else Week {}), path, saved }
}

pub data MissingFolder {}

pub fn Document.open(path: Path) -> Document {
  claim never uses files except [sign_in, is_folder_missing]
  claim if succeeds { result.path == path and not result.has_unsaved_changes() }
  claim if succeeds {
    any sign_in(from) returned week { from == path and result.saved == week }
  }

  found = sign_in(path)
  if found is none and is_folder_missing(path) { fail MissingFolder {} }
  Document(path, found)
}

// Call this for a file that's missing. The limits list the file and not its folder, so the folder
// can only be asked about by way of the file.
fn is_folder_missing(path: Path) -> Bool {
  claim never uses files except [files.read]

  if path.display().ends_with("/") { return true }

  // The limits let a save follow a link only to a folder that's there.
  if io.stat_no_follow(path)?.kind == :link { return Disk.save_target(path) is :same }
  FileInfo.open_parent(path, :read) is :failed(:missing)
}

// Returns the grid that the file holds, or none if it's missing. It fails for any other file.
fn sign_in(path: Path) -> Week? {
  claim never uses files except [files.read]
  claim before read_ordinary_file(from) { from == path }
  claim if succeeds {
    if result is some(week) {
      any read_ordinary_file(_) returned text { reading.read_sign(without_mark(text)) == week }
    } else {
      read_ordinary_file failed io.Error { reason: :missing, .. }
    }
  }

  text = read_ordinary_file(path) catch io.Error { reason: :missing, .. } { return none }
  reading.read_sign(without_mark(text))
}

// It refuses a pipe or a device at once, since reading one may never end.
fn read_ordinary_file(path: Path) -> Text {
  claim before file_details.open_regular_file(from) { from == path }
  claim if succeeds {
    any io.File.read_all(_, _) returned bytes { result.bytes == bytes }
  }

  claim if fails io.Error { reason: :missing, .. } {
    file_details.open_regular_file failed io.Error { reason: :missing, .. }
      or io.File.read_all failed io.Error { reason: :missing, .. }
  }

  claim never uses files except [file_details.open_regular_file, io.File.read_all]

  // The error would otherwise put ./ before her file's name.
  bytes = file_details.open_regular_file(path).read_all() catch e { fail io.error(path, e.reason) }
  bytes.into_text() else fail io.error(path, :not_utf8)
}

// Some editors begin a file with a byte-order mark.
fn without_mark(text: Str) -> Str { text.trim_prefix("\u{feff}") }

// After a warning or a failure, the file's grid isn't known to be hers until a save works.
pub fn Document.has_unsaved_changes(self) -> Bool {
  @not_saved is not none or @app.sign.week != (@saved else Week {})
}

pub fn Document.has_warning(self) -> Bool { @not_saved is some(:another_sign(_)) }

// Whether a file that holds this has a sign that she neither has nor was warned about.
spec fn Document.would_lose(self, found: Week?) -> Bool {
  found is some(week)
    and week != @saved
    and week != @app.sign.week
    and @not_saved != NotSaved.another_sign(week)
}

// Returns whether it was saved. If there's a warning, call it only once she has seen that.
pub fn Document.save(edit self) -> Bool {
  claim before io.save(path, contents, is_durable) {
    path == (old self).path and contents == (old self).app.sign.text.bytes and is_durable
  }

  // It replaces only a sign, whatever has happened to the file since it was opened, and never one
  // that she'd lose unawares.
  claim before io.save(path, _, _) {
    last sign_in(path) returned found and not (old self).would_lose(found)
  }

  // It always looks, and then either warns about just what it found, or tries to write.
  claim sign_in called and io.save.calls.size <= 1
  claim io.save called or every sign_in(_) returned found {
    (old self).would_lose(found)
      and found is some(week)
      and @not_saved == NotSaved.another_sign(week)
  }

  claim if @not_saved is some(:another_sign(week)) {
    io.save never called and sign_in returned some(week)
  }

  // It counts as saved just if the write worked. A grid becomes hers only if she wrote it.
  claim result == (io.save returned _) and result == not @has_unsaved_changes()
  claim if result { @saved == @app.sign.week }
  claim result
    or @saved == old @saved
    or (@saved == @app.sign.week
      and io.save called
      and last sign_in returned found
      and found == @saved)

  claim @app.sign == old @app.sign
  claim never uses files except [sign_in, io.save]

  found = sign_in(@path) catch e {
    @not_saved = match e {
      io.Error(error) => :failed(error)
      reading.Unreadable(_) => :not_a_sign
    }

    return false
  }

  on_screen = @app.sign.week
  if found is some(week) and week != @saved and week != on_screen {
    warning = NotSaved.another_sign(week)
    if @not_saved != warning {
      @not_saved = warning
      return false
    }
  }

  io.save(@path, @app.sign.text) catch e {
    @not_saved = :failed(e)

    // It may have replaced the file before it failed, and she needs no warning about her own sign.
    left = sign_in(@path) catch _ { return false }
    if left == on_screen and found != on_screen { @saved = on_screen }
    return false
  }

  (@saved, @not_saved) = (on_screen, none)
  true
}
