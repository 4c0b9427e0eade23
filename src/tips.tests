// An officer reads the tip row, and takes the tip where she is.
import io
import system { FakeDisk }
import ./document { Document }
import ./screens { press }
import ./view

with Fs, Disk, FileInfo, FileControl = FakeDisk.new()

const late_saturday = """
  2 HR PAID PARKING: MON-FRI, 9AM-8PM
  2 HR PAID PARKING: SAT, 9:30AM-8PM
  """
const saturday_tip = "Tip: SAT, 9AM-9:30AM → 2 HR PAID PARKING saves 1 line. y approve  v view"

const three_late_days = """
  PERMIT ONLY: MON-THU, 9AM-6PM
  PERMIT ONLY: FRI-SUN, 9:30AM-6PM
  """

type Editor { state: view.State, size: (Int, Int) }

fn Editor.new(sign: Str, size: (Int, Int) = (100, 24)) -> Editor {
  io.save("elm.txt", sign)
  Editor { state: view.State { document: Document.open("elm.txt") }, size }
}

// Returns the screen.
fn Editor.press(edit self, keys: Str) -> Text { press(edit @state, keys, @size).text() }

fn tip_on(screen: Str) -> Text? {
  line = try screen.lines().first_where(line => line.starts_with("Tip"))
  line.trim_end()
}

test "the tip names the hours, the rule that they'd get and both keys" {
  var editor = Editor(late_saturday, each((100, 24), (80, 18)))
  expect tip_on(editor.press("")) == saturday_tip
}

test "the count of other changes follows the rule's name" {
  var editor = Editor(three_late_days)
  expect tip_on(editor.press(""))
    == "Tip: FRI, 9AM-9:30AM → PERMIT ONLY and 2 more saves 1 line. y approve  v view"
}

test "a narrow window cuts the tip off, and it keeps to one row" {
  var editor = Editor(late_saturday, (30, 24))
  expect editor.press("").lines()[22..] is [tip, help]
    and tip == "Tip: SAT, 9AM-9:30AM → 2 HR P…"
    and help.starts_with("Arrows move")
}
