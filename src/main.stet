// curbsign [FILE]
//
// Edits a week of curb rules on the terminal, and writes the matching sign.
import cli
import io
import screen_io { ScreenIo }
import terminal
import extra/term_ui as ui
import ./app { App }
import ./document { Document }
import ./reading
import ./view

// Turns a week of curb rules into a parking sign.
data Options {
  file: cli.File?,  // the sign's text, which is opened if it's there (sign.txt by default)
}

Options is cli.Cli { file as "FILE" }

const default_file: Path = "sign.txt"

// The view is given the file that she named, and only if that was read as a sign or found to be
// missing. Nothing else writes a file, and the view's own claims say that it writes only that one.
claim before run_on_screen(state) {
  any cli.read<Options>(_, _, _, _, _) returned options {
    state.document.path == file_named(options)
  }
}

claim before run_on_screen(state) {
  any Document.open(_) returned opened { state.document.path == opened.path }
}

claim never uses files except [files.read, Document.save]
claim never uses Document.save except [view.show]

// Nothing starts the editor again with another grid, which would go round the claims on its
// commands.
claim never uses App.new except [Document.open]

fn file_named(options: Options) -> Path {
  if options.file is some(file) { file.path() } else { default_file }
}

// How long the program has to finish after a signal such as SIGTERM.
const time_to_stop = 5s

// With the mouse off, the sign's text can be selected and copied. Esc and a quick second key
// arrive as two, and alt.stet decides whether they were Alt.
const screen_options = ui.Options { uses_mouse: false, uses_alt: false }

// Takes over the terminal, runs the view until it ends, and then puts the terminal back.
fn run_on_screen(edit state: view.State) -> ui.Ending {
  (ending, received) = terminal.full_screen(time_to_stop, screen => with ScreenIo = screen.io() {
    ui.run(edit state, screen_options, (edit draft, edit provider) => with ui.View = edit provider {
      view.show(edit draft)
    })
  })

  // If a signal stopped the program, it exits by that signal once main has returned.
  if received is some(signal) { Signals.exit_with_signal(signal) }
  ending
}

fn main() -> u8 {
  options = cli.read<Options>("curbsign") catch e { return cli.report(e) }
  path = file_named(options)
  opened = Document.open(path) catch e {
    return match e {
      io.Error(reason) => io.report(1, "curbsign: can't read {reason}")
      document.MissingFolder(_) =>
        io.report(1, "curbsign: can't open {path}: its folder is missing")
      reading.Unreadable(at) =>
        io.report(1, "curbsign: {path} isn't a sign: line {at.line_number}: {at.problem.message}")
    }
  }

  var state = view.State { document: opened }
  ending = run_on_screen(edit state) catch e {
    return io.report(1, "curbsign: can't use the terminal: {e}")
  }

  if ending is :quit { return 0 }

  // She wasn't asked about saving, so the file is left alone, but her work isn't thrown away.
  if state.document.has_unsaved_changes() {
    Log.line("curbsign: interrupted, so this sign wasn't saved:")
    Console.print(state.document.app.sign.text.trim_end())
  }

  130  // as a shell reports Ctrl-C
}
