import sim
import system { FakeDisk }

const before = "PERMIT ONLY: DAILY, 10PM-6AM NEXT DAY\n"
const after = "NO PARKING: AT ALL TIMES\n"

// These are worked out once, so that the simulations' steps are spent on faults.
const unedited = App(reading.read_sign(before))
const edited = App(reading.read_sign(after))

with Fs, Disk, FileInfo, FileControl = FakeDisk.new()

test "whatever fails, the file has the old sign or the new one, and the new one if it says saved" {
  io.save("sign.txt", before)
  var document = Document { app: edited, path: "sign.txt", saved: unedited.sign.week }
  var is_saved = false
  simulate(() => { is_saved = document.save() })
  Disk.restart(Sim.below(9))

  text = io.read_text("sign.txt")
  expect text == after or (text == before and not is_saved)
  expect document.has_unsaved_changes() == not is_saved
}

test "a file that has stopped being a sign since it was opened is left alone" {
  if each(true, false) { io.save("sign.txt", before) }
  var document = Document.open("sign.txt")
  _ = document.app.apply(:paint(:no_parking))
  io.save("sign.txt", "buy milk\n")

  expect not document.save() and document.has_unsaved_changes()
  expect io.read_text("sign.txt") == "buy milk\n"
}

test "whatever fails, she can quit unasked only if the file holds her sign" {
  io.save("sign.txt", before)
  var document = Document { app: edited, path: "sign.txt", saved: unedited.sign.week }
  simulate(() => { _ = document.save() })
  file = io.read_text("sign.txt")
  Disk.restart(Sim.below(9))
  after_power_cut = io.read_text("sign.txt")

  // She keeps her change, or undoes it.
  for app in [edited, unedited] {
    document.app = app
    expect document.has_unsaved_changes() or file == app.sign.text == after_power_cut
  }
}

test "whatever fails, a first save leaves another sign as it was" {
  io.save("sign.txt", before)
  var document = Document { app: edited, path: "sign.txt", saved: none }
  simulate(() => { _ = document.save() })
  Disk.restart(Sim.below(9))

  expect io.read_text("sign.txt") == before and document.has_unsaved_changes()
}
