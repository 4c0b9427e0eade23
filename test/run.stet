// Types into the built program, PROGRAM, on a terminal of its own, and checks what it draws.
import exec
import io
import random
import settings
import tasks
import extra/tui

// The running program. Its output is played on `screen`, which is a terminal emulator.
type Window { child: exec.Child, screen: tui.Pane }

fn Window.open() -> Window {
  program = settings.program("PROGRAM") else panic("PROGRAM isn't set")
  options = exec.Start {
    input: :terminal,
    output: :terminal,
    rows: 24,
    columns: 80,
    input_permit: exec.any_input(),
  }

  :started(child) = exec.start(program, options) else panic("it didn't start")
  Window { child, screen: tui.Pane.new(80, 24, 0) }
}

// Types the keys, and waits until the screen shows `text`.
fn Window.press(edit self, keys: Str, text: Str) {
  terminal = Exec.stream(@child, :input) else panic("it has no terminal")
  _ = tasks.sleep(50ms)  // as a person does
  terminal.add(keys.bytes)
  while not @screen.frame(0).text().contains(text) {
    output = tasks.limit_waits(10s, () => terminal.next()) catch _ { none }
    _ = @screen.push(output else panic("it didn't show {text}, but {@screen.frame(0).text()}"))
  }
}

fn Window.quit(take self) {
  terminal = Exec.stream(@child, :input) else panic("it has no terminal")
  terminal.add("q".bytes)

  // Read to the end, since it can't end while the terminal's buffer is full.
  while tasks.limit_waits(10s, () => terminal.next()) is not none {}
  if not exec.wait_for_end(@child) is :exited(0) { panic("it didn't end cleanly") }
}

// The longest sign there is: a line for each half hour, with no two neighbors alike.
fn ragged_sign() -> Text {
  rules = ["NO PARKING", "PERMIT ONLY", "PAID PARKING", "1 HR PAID PARKING", "LOADING ONLY"]
  var sign = "", generator = random.new(1), rule = 0
  for day in ["MON", "TUE", "WED", "THU", "FRI", "SAT", "SUN"] {
    for time in 0..48 {
      rule = (rule + 1 + generator.below(rules.size - 1)) % rules.size
      sign.add("{rules[rule]}: {day}, {clock(time)}-{clock(time + 1)}\n")
    }
  }

  sign
}

fn clock(half_hours: Int) -> Text {
  if half_hours == 48 { return "MIDNIGHT" }
  minutes = if half_hours % 2 == 0 { "00" } else { "30" }
  "{(half_hours / 2 + 11) % 12 + 1}:{minutes}{if half_hours < 24 { "AM" } else { "PM" }}"
}

fn main() {
  run([("", "needs no sign"), ("n", "NO PARKING: MON, 9AM-9:30AM"), ("s", "(saved)")])
  if io.read_text("sign.txt") != "NO PARKING: MON, 9AM-9:30AM\n" { panic("it saved another sign") }

  io.save("sign.txt", ragged_sign())
  run([("", "Tip:"), ("v", "Suggestion 1 of"), ("y", "(unsaved changes)"), ("s", "(saved)")])
  run([("", "(saved)")])

  // Painting is slow on this sign, so the y is typed long before the suggestion is drawn.
  saved = io.read_text("sign.txt")
  run([("", "Tip:"), ("fufufuv", ""), ("y", "Suggestion 1 of"), ("\x1bs", "Arriving")])
  if io.read_text("sign.txt") != saved { panic("a y that was typed ahead changed the rules") }

  // Likewise the second s, long before the warning is drawn.
  other = "NO PARKING: AT ALL TIMES\n"
  var window = Window.open()
  window.press("", "Tip:")
  io.save("sign.txt", other)
  window.press("sfufufu", "")
  window.press("s", "the file now holds another sign")
  window.press("\x1b[C", "Arriving MON 9:30AM")
  if io.read_text("sign.txt") != other { panic("an s that was typed ahead replaced a sign") }
  window.press("s", "(saved)")
  window.quit()
  if io.read_text("sign.txt") != saved { panic("an s after the warning didn't save her sign") }
}

// Starts the program, types each step's keys and waits for its text, and then quits.
fn run(steps: [(Str, Str)]) {
  var window = Window.open()
  for (keys, expected) in steps { window.press(keys, expected) }
  window.quit()
}
