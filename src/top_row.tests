// An officer reads the top row, whatever her file is called.
import file_details
import system { FakeDisk }
import ./samples { paid_sign }
import ./window { Window, screen_after, smallest }

with Fs, Disk, FileInfo, FileControl = FakeDisk.new()

const not_a_sign = " now holds something that isn't a sign"
const a_pipe = ": it's a pipe, a socket or a device that can't be used here"

fn top_row_at(edit window: Window, columns: Int) -> Text {
  window.resize((columns, 18))
  window.top_row()
}

test "the top row says whether the sign is saved" {
  expect screen_after("").starts_with("Curb sign (new): elm.txt")
  expect screen_after("n").starts_with("Curb sign (unsaved changes)")
  expect screen_after("ns").starts_with("Curb sign (saved)")
  expect screen_after("nsu").starts_with("Curb sign (unsaved changes)")
}

test "a long name loses its front, so that she can read why a save failed" {
  path: Path = "Documents/parking-signs/2027/north-district/elm-street-100-block-east-side.txt"
  Fs.files[path.display()] = copy paid_sign.bytes
  var window = Window.open(path, (80, 24))
  expect window.top_row()
    == "Curb sign (saved): …signs/2027/north-district/elm-street-100-block-east-side.txt"

  io.save(path, "{paid_sign}ask about Sunday\n")
  window.press("ns")
  expect window.top_row() == "NOT SAVED: …street-100-block-east-side.txt{not_a_sign}"
  expect top_row_at(edit window, 160) == "NOT SAVED: {path.display()}{not_a_sign}"

  _ = top_row_at(edit window, 80)
  io.remove(path)
  file_details.make_pipe(path, 0o600)
  window.press("s")
  expect window.top_row() == "NOT SAVED: …-side.txt{a_pipe}"
}

// What the top row has before the name and after it.
table Status | before: Str                     | after: Str {
  new        | "Curb sign (new): "             | ""
  saved      | "Curb sign (saved): "           | ""
  unsaved    | "Curb sign (unsaved changes): " | ""
  spoiled    | "NOT SAVED: "                   | not_a_sign
  pipe       | "NOT SAVED: "                   | a_pipe
  binary     | "NOT SAVED: "                   | ": it isn't UTF-8 text"
  full_disk  | "NOT SAVED: "                   | ": the disk is full"
}

fn window_with(status: Status, name: Str) -> Window {
  path = system.any_path(name)
  if name.cut_last('/') is (folder, some(_)) { io.make_folders(system.any_path(folder)) }
  if status != :new { io.save(path, paid_sign) }

  var window = Window.open(path, smallest)
  match status {
    :new | :saved | :unsaved => {}
    :spoiled => io.save(path, "ask about Sunday")
    :binary => io.save(path, [0xff])
    :full_disk => Fs.free_bytes = 0
    :pipe => {
      io.remove(path)
      file_details.make_pipe(path, 0o600)
    }
  }

  if status is not (:new | :saved) {
    window.press(if status == :unsaved { "n" } else { "ns" })
  }

  window
}

// Some of these take two columns, or none, or read like the end of a name.
table Piece | written: Str | drawn: Str {
  letter    | "a"          | "a"
  word      | "elm street" | "elm street"
  folder    | "x/y"        | "x/y"
  colon     | ": b"        | ": b"
  accent    | "e\u{301}"   | "e\u{301}"
  wide      | "街"         | "街"
  control   | "\x01"       | "?"
}

// The row has the longest end of the name that leaves the rest whole.
fn expect_row(edit window: Window, columns: Int, status: Status, name: Str) {
  ends = name.char_list().size
  shortened = List
    .filled_by(ends, lost => name.char_list()[lost..].map(char => "{char}").join(""))
    .filter(rest => not rest.starts_with("\u{301}"))
    .map(rest => "…{rest}")

  rows = ([Text(name)] + shortened).map(shown => "{status.before}{shown}{status.after}")
  expect top_row_at(edit window, columns)
    == rows.first_where(row => tui.display_width(row) <= columns)
}

test "the name loses just as much of its front as it must, and the rest of the row is whole" (
  status: Status,
  pieces: [Piece; 12],
  extra_columns: u8,
) {
  set_time_limit(120s)
  folder = "Documents/parking-signs/2027/"
  var window = window_with(status, "{folder}{pieces.map(piece => piece.written).join("")}.txt")
  for columns in [80, 81, 80 + Int(extra_columns) % 64] {
    expect_row(
      edit window,
      columns,
      status,
      "{folder}{pieces.map(piece => piece.drawn).join("")}.txt",
    )
  }
}

test "a name that just fits is whole, and one that's a column too wide isn't" {
  (status, name) = (each(Status.all), "{"elm-".repeat(20)}.txt")
  var window = window_with(status, name)
  whole = "{status.before}{name}{status.after}".char_count()
  for columns in [80, whole - 1, whole, whole + 1] {
    expect_row(edit window, columns, status, name)
  }
}

test "the end of the name and the reason are there, however long or odd the name" {
  status = each(Status.all)
  front = each("north/".repeat(600), "a\tb".repeat(40), "\n".repeat(99), "a\u{202e}".repeat(60))
  window = window_with(status, "{front}elm.txt")
  expect window.top_row().starts_with(status.before)
  expect window.top_row().ends_with("elm.txt{status.after}")
}

test "the smallest window has room for any reason" {
  var window = window_with(:saved, "{"elm-".repeat(30)}.txt")
  reason = each(system.FsError.all.filter(reason => reason != :missing))
  Disk.open.answer_next(:failed(reason))
  window.press("s")
  expect window.top_row().starts_with("NOT SAVED: …")
  expect window.top_row().ends_with(io.error(".txt", reason).unquoted())
}
