// Types into the built program, PROGRAM, on a terminal of its own, and checks what it draws.
import exec
import file_details
import io
import random
import settings
import tasks
import extra/tui

const one_rule = "NO PARKING: MON, 9AM-9:30AM\n"

const downtown: List<Text> = [
  "NO PARKING", "PERMIT ONLY", "PAID PARKING", "1 HR PAID PARKING", "LOADING ONLY",
]

// The running program. Its output is played on `screen`, which is a terminal emulator.
type Window { child: exec.Child, screen: tui.Pane }

fn command_for(file: Str) -> exec.Command {
  program = settings.program("PROGRAM") else panic("PROGRAM isn't set")
  "{program} {exec.any_argument(file)}"
}

fn Window.open(file: Str) -> Window {
  options = exec.Start {
    input: :terminal,
    output: :terminal,
    rows: 24,
    columns: 80,
    input_permit: exec.any_input(),
  }

  :started(child) = exec.start(command_for(file), options) else panic("it didn't start")
  Window { child, screen: tui.Pane.new(80, 24, 0) }
}

// Types the keys, and waits until the screen shows `text`.
fn Window.press(edit self, keys: Str, text: Str) {
  terminal = Exec.stream(@child, :input) else panic("it has no terminal")
  _ = tasks.sleep(50ms)  // as a person does
  terminal.add(keys.bytes)
  while not @screen.frame(0).text().contains(text) {
    output = tasks.limit_waits(10s, () => terminal.next()) catch _ { none }
    _ = @screen.push(output else panic("it didn't show {text}, but {@screen.frame(0).text()}"))
  }
}

fn Window.quit(take self) {
  terminal = Exec.stream(@child, :input) else panic("it has no terminal")
  terminal.add("q".bytes)

  // Read to the end, since it can't end while the terminal's buffer is full.
  while tasks.limit_waits(10s, () => terminal.next()) is not none {}
  if not exec.wait_for_end(@child) is :exited(0) { panic("it didn't end cleanly") }
}

// The longest sign there is: a line for each half hour, with no two neighbors alike.
fn ragged_sign(rules: [Text]) -> Text {
  var sign = "", generator = random.new(1), rule = 0
  for day in ["MON", "TUE", "WED", "THU", "FRI", "SAT", "SUN"] {
    for time in 0..48 {
      rule = (rule + 1 + generator.below(rules.size - 1)) % rules.size
      sign.add("{rules[rule]}: {day}, {clock(time)}-{clock(time + 1)}\n")
    }
  }

  sign
}

fn clock(half_hours: Int) -> Text {
  if half_hours == 48 { return "MIDNIGHT" }
  minutes = if half_hours % 2 == 0 { "00" } else { "30" }
  "{(half_hours / 2 + 11) % 12 + 1}:{minutes}{if half_hours < 24 { "AM" } else { "PM" }}"
}

// Starts the program, types each step's keys and waits for its text, and then quits.
fn run(steps: [(Str, Str)], file: Str) {
  var window = Window.open(file)
  for (keys, expected) in steps { window.press(keys, expected) }
  window.quit()
}

// Each check has files of its own, so it can be run by itself.
fn main() {
  check_new_sign()
  check_suggestion()
  check_y_typed_ahead()
  check_s_typed_ahead()
  check_alt()
  check_tip()
  check_permit_zone()
  check_names()
  check_pipe()
  check_long_name()
}

fn check_new_sign() {
  run([("", "needs no sign"), ("n", one_rule.trim()), ("s", "(saved)")], "sign.txt")
  if io.read_text("sign.txt") != one_rule { panic("it saved another sign") }
}

// On the most ragged street, a suggestion is approved and saved, and the file opens again.
fn check_suggestion() {
  io.save("cedar.txt", ragged_sign(downtown))
  approve_and_save("cedar.txt")
  run([("", "(saved)")], "cedar.txt")
}

fn approve_and_save(file: Str) {
  run([("", "Tip:"), ("v", "Suggestion 1 of"), ("y", "(unsaved changes)"), ("s", "(saved)")], file)
}

// Puts the most ragged sign in this file, in the program's own wording, and returns that. Painting
// is slow on it, so "fu" keeps the program busy and changes nothing.
fn save_ragged_sign(file: Str) -> Text {
  io.save("./{file}", ragged_sign(downtown))
  run([("", "Tip:"), ("s", "")], file)
  io.read_text("./{file}")
}

// The y is typed long before the suggestion is drawn.
fn check_y_typed_ahead() {
  saved = save_ragged_sign("yew.txt")
  run(
    [("", "Tip:"), ("fufufuv", ""), ("y", "Suggestion 1 of"), ("\x1b", "Arriving"), ("s", "")],
    "yew.txt",
  )

  if io.read_text("yew.txt") != saved { panic("a y that was typed ahead changed the rules") }
}

// The second s is typed long before the warning is drawn.
fn check_s_typed_ahead() {
  (saved, other) = (save_ragged_sign("spruce.txt"), "NO PARKING: AT ALL TIMES\n")
  var window = Window.open("spruce.txt")
  window.press("", "Tip:")
  io.save("spruce.txt", other)
  window.press("sfufufu", "")
  window.press("s", "the file now holds another sign")
  window.press("\x1b[C", "Arriving MON 9:30AM")
  if io.read_text("spruce.txt") != other { panic("an s that was typed ahead replaced a sign") }

  _ = tasks.sleep(1s)  // She reads the warning.
  window.press("s", "(saved)")
  window.quit()
  if io.read_text("spruce.txt") != saved { panic("an s after the warning didn't save her sign") }
}

// Alt-F and Alt-Shift-P, and then Alt-R and Alt-L behind keys that keep the program busy.
fn check_alt() {
  saved = save_ragged_sign("alder.txt")
  run(
    [("", "Tip:"), ("\x1bf", ""), ("\x1bP", ""), ("", ""), ("fu\x1br", ""), ("\x1bls", "")],
    "alder.txt",
  )

  if io.read_text("alder.txt") != saved { panic("Alt and a letter changed the rules") }
}

// On the most ragged street, y gives what v and y do, however long it's held.
fn check_tip() {
  for file in ["viewed.txt", "taken.txt"] { io.save("./{file}", ragged_sign(downtown)) }
  approve_and_save("viewed.txt")

  var window = Window.open("taken.txt")
  window.press("", "Tip:")
  _ = tasks.sleep(2s)  // She reads the tip.
  window.press("yy", "(unsaved changes)")
  for _ in 0..40 { window.press("y", "") }
  window.press("s", "(saved)")
  window.quit()
  if io.read_text("taken.txt") != io.read_text("viewed.txt") { panic("y didn't take just the tip") }
}

// The most ragged street joins a permit zone, and leaves it again.
fn check_permit_zone() {
  rules: List<Text> = [
    "NO PARKING",
    "15 MIN PAID PARKING",
    "2 HR PARKING",
    "2 HR PARKING, PERMITS EXEMPT",
  ]
  io.save("birch.txt", ragged_sign(rules))
  whole_week = "\x1b[H \x1b[F{"\x1b[B".repeat(6)}"
  for is_exempt in [true, false] {
    run([("", "Arriving"), ("{whole_week}e", "(unsaved changes)"), ("s", "(saved)")], "birch.txt")
    sign = io.read_text("birch.txt")
    for name in ["15 MIN PAID PARKING", "2 HR PARKING"] {
      if sign.contains("{name}, PERMITS EXEMPT:") != is_exempt
          or sign.contains("{name}:") == is_exempt {
        panic("e didn't reach all of {name}")
      }
    }
  }
}

// Nobody writes to this pipe, so reading it would wait forever.
fn check_pipe() {
  var window = Window.open("pine.txt")
  window.press("", "(new)")
  file_details.make_pipe("pine.txt", 0o600)
  file_details.make_symlink("pine.txt", "to_pine")
  for file in ["pine.txt", "to_pine", "/dev/zero"] { check_refuses(file, "a socket or a device") }
  window.press("ns", "NOT SAVED: pine.txt: it's a pipe")
  window.press("\x1b[C", "Arriving MON 9:30AM")
  io.remove("pine.txt")
  window.press("s", "(saved)")
  window.quit()
  if io.read_text("pine.txt") != one_rule { panic("it didn't save once the pipe was gone") }
}

// The name is nearly as long as a path can be.
fn check_long_name() {
  folder_name = "{"north/".repeat(500)}south"
  folder = Path.inside(".", folder_name) else panic("it's below this folder")
  file: Path = "{folder}/elm.txt"
  io.make_folders(folder)

  var window = Window.open("{folder_name}/elm.txt")
  window.press("", "Curb sign (new): …")
  file_details.make_pipe(file, 0o600)
  window.press("s", "h/elm.txt: it's a pipe, a socket or a device that can't be used here")
  io.remove(file)
  window.press("s", "Curb sign (saved): …")
  window.quit()
}

// However a file is named, it's refused at the start, or else one s saves it. This needs the built
// program, whose limits let it reach that file and not the folder.
fn check_names() {
  io.make_folders("streets/north")
  file_details.make_symlink("streets", "to_streets")
  file_details.make_symlink("nope", "to_nope")

  for index, folder in ["", "./", "streets/", "streets/north/", "streets/../", "to_streets/"] {
    check_saves("{folder}new{index}.txt")
  }

  for folder in ["nope/", "nope/north/", "streets/nope/", "nope/../", "to_nope/"] {
    for name in ["elm.txt", ""] { check_refuses("{folder}{name}", "its folder is missing") }
  }

  check_refuses("streets", "it's a folder")

  // A link is judged by where it leads, and stays a link.
  io.save("elm.txt", "")
  file_details.make_symlink("elm.txt", "to_elm")
  file_details.make_symlink("streets/oak.txt", "to_oak")
  file_details.make_symlink("nope/ash.txt", "to_ash")
  check_saves("to_elm")
  check_saves("to_oak")
  check_refuses("to_ash", "its folder is missing")
  if io.read_text("elm.txt") != one_rule or io.read_text("streets/oak.txt") != one_rule {
    panic("a save didn't reach the file that its link leads to")
  }

  if io.stat_no_follow("to_elm")?.kind != :link { panic("a save replaced a link") }
  if io.exists("nope") or io.exists("streets/nope") { panic("it made a folder") }
}

fn check_saves(file: Str) {
  run([("", "needs no sign"), ("ns", "(saved)")], file)
  run([("", one_rule.trim())], file)
}

fn check_refuses(file: Str, reason: Str) {
  ended = exec.run(command_for(file), timeout: 5s)
  message = ended.error.utf8_lossy()
  is_explained = message.lines().size == 1 and message.contains(file) and message.contains(reason)
  if ended.code() != 1 or not is_explained { panic("{file} gave {ended.code()}: {message}") }
}
