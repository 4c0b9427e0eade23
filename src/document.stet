// The editor and its file. The file holds only the sign's text, since that gives the grid back.
import io
import ./app { App }
import ./reading
import ./week { Week }

pub type Document {
  pub app: App,
  pub readonly path: Path,
  // The grid that was opened or last saved, or none if there's no file yet.
  pub readonly saved: Week?,
  // Why the last save failed, if it did.
  pub readonly save_error: Text? = none,
}
  claim every method { @path == old @path }

pub fn Document.new(path: Path, saved: Week?) -> Document {
  Document { app: App(saved else Week {}), path, saved }
}

pub fn Document.open(path: Path) -> Document {
  claim never uses files except [sign_in]
  claim if succeeds { result.path == path and not result.has_unsaved_changes() }
  claim if succeeds {
    any sign_in(from) returned week { from == path and result.saved == week }
  }

  Document(path, sign_in(path))
}

// Returns the grid that the file holds, or none if it's missing. It fails for any other file.
fn sign_in(path: Path) -> Week? {
  claim never uses files except [files.read]
  claim before io.read_text(from, _) { from == path }
  claim if succeeds {
    if result is some(week) {
      any io.read_text(_, _) returned text { reading.read_sign(without_mark(text)) == week }
    } else {
      io.read_text failed io.Error { reason: :missing, .. }
    }
  }

  text = io.read_text(path) catch io.Error { reason: :missing, .. } { return none }
  reading.read_sign(without_mark(text))
}

// Some editors begin a file with a byte-order mark.
fn without_mark(text: Str) -> Str { text.trim_prefix("\u{feff}") }

// A save may fail after it has replaced the file, so until one works, the file's grid isn't known.
pub fn Document.has_unsaved_changes(self) -> Bool {
  @save_error is not none or @app.sign.week != (@saved else Week {})
}

// Returns whether it was saved.
pub fn Document.save(edit self) -> Bool {
  claim before io.save(path, contents, is_durable) {
    path == (old self).path and contents == (old self).app.sign.text.bytes and is_durable
  }

  // It replaces only a sign, whatever has happened to the file since it was opened.
  claim before io.save(path, _, _) { last sign_in(path) returned _ }

  // It always tries to replace a sign, and counts it as saved just if that worked.
  claim sign_in.calls.size == 1 and if sign_in returned _ { io.save.calls.size == 1 }
  claim result == (io.save returned _) and result == not @has_unsaved_changes()
  claim if result { @saved == @app.sign.week } else { @saved == old @saved }
  claim @app.sign == old @app.sign
  claim never uses files except [sign_in, io.save]

  {
    _ = sign_in(@path)
    io.save(@path, @app.sign.text)
  } catch e {
    @save_error = match e {
      io.Error(reason) => "{reason.unquoted()}"
      reading.Unreadable(_) => "{@path.display()} now holds something that isn't a sign"
    }

    return false
  }

  (@saved, @save_error) = (@app.sign.week, none)
  true
}
