// The editor and its file. The file holds only the sign's text, since that gives the grid back.
import io
import ./app { App }
import ./reading
import ./week { Week }

pub type Document {
  pub app: App,
  pub readonly path: Path,
  // The grid that the file holds, or none if there's no file yet.
  pub readonly saved: Week?,
  // Why the last save failed, if it did.
  pub readonly save_error: Text? = none,
}

pub fn Document.new(path: Path, saved: Week?) -> Document {
  Document { app: App(saved else Week {}), path, saved }
}

pub fn Document.open(path: Path) -> Document {
  text = io.read_text(path) catch io.Error { reason: :missing, .. } { return Document(path, none) }

  // Some editors begin a file with a byte-order mark.
  Document(path, reading.read_sign(text.trim_prefix("\u{feff}")))
}

pub fn Document.has_unsaved_changes(self) -> Bool { @app.sign.week != (@saved else Week {}) }

// Returns whether it was saved.
pub fn Document.save(edit self) -> Bool {
  claim before io.save(_, contents, _) { contents == (old self).app.sign.text.bytes }
  claim if result { io.save returned _ } else { @saved == old @saved }

  io.save(@path, @app.sign.text) catch e {
    @save_error = "{e.unquoted()}"
    return false
  }

  (@saved, @save_error) = (@app.sign.week, none)
  true
}
