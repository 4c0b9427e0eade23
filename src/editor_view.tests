// The editor's tip row.
import system { FakeDisk }
import ./samples { late_saturday, three_late_days }
import ./screens { tip_on }
import ./window { Window, smallest }

with Fs, Disk, FileInfo, FileControl = FakeDisk.new()

test "the tip names the hours, the rule that they'd get and both keys" {
  expect tip_on(Window.on_sign(late_saturday, each((100, 24), smallest)).screen)
    == "Tip: SAT, 9AM-9:30AM → 2 HR PAID PARKING saves 1 line. y approve  v view"
}

test "the count of other changes follows the rule's name" {
  expect tip_on(Window.on_sign(three_late_days).screen)
    == "Tip: FRI, 9AM-9:30AM → PERMIT ONLY and 2 more saves 1 line. v view"
}

test "a narrow window cuts the tip off, and it keeps to one row" {
  window = Window.on_sign(late_saturday, (30, 24))
  expect window.screen.lines()[22..] is [tip, help]
    and tip == "Tip: SAT, 9AM-9:30AM → 2 HR P…"
    and help.starts_with("Arrows move")
}
