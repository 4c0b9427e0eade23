// An officer reads the top row, whatever her file is called.
import file_details
import io
import system { FakeDisk }
import ./screens { Window }

with Fs, Disk, FileInfo, FileControl = FakeDisk.new()

const paid = "PAID PARKING: MON-FRI, 9AM-6PM\n"
const not_a_sign = " now holds something that isn't a sign"
const a_pipe = ": it's a pipe, a socket or a device that can't be used here"

fn top_row_at(edit window: Window, columns: Int) -> Text {
  window.session.resize((columns, 18))
  window.press("")
  window.top_row()
}

test "a long name loses its front, so that she can read why a save failed" {
  path: Path = "Documents/parking-signs/2027/north-district/elm-street-100-block-east-side.txt"
  Fs.files[path.display()] = copy paid.bytes
  var window = Window(path, (80, 24))
  expect window.top_row()
    == "Curb sign (saved): …signs/2027/north-district/elm-street-100-block-east-side.txt"

  io.save(path, "{paid}ask about Sunday\n")
  window.press("ns")
  expect window.top_row() == "NOT SAVED: …street-100-block-east-side.txt{not_a_sign}"
  expect top_row_at(edit window, 160) == "NOT SAVED: {path.display()}{not_a_sign}"

  _ = top_row_at(edit window, 80)
  io.remove(path)
  file_details.make_pipe(path, 0o600)
  window.press("s")
  expect window.top_row() == "NOT SAVED: …-side.txt{a_pipe}"
}
