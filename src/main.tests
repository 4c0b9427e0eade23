// These tests run the real main on a fake terminal. Time is simulated, so waiting takes no time.
import sockets { FakeSignals }
import system { FakeDisk, FakeEnv, FakeLog, FakeStdin, FakeStdout }
import tasks
import unix { FakeTerminal }
import ./samples { paid_sign, paid_with_no_parking }
import ./window { Window, down, right, whole_week }

with Env = FakeEnv.new(),
  Fs, Disk, FileInfo = FakeDisk.new(),
  Log = FakeLog.new(),
  Signals = FakeSignals.new(),
  Stdin = FakeStdin { input: [], stays_open: true },
  Stdout, Console = FakeStdout.new(),
  Terminal = FakeTerminal.new()

test "q quits, and the terminal is put back" {
  // If the q were lost, the program would rightly keep running.
  run_as_written()
  Stdin.after(1s, "ns")
  Stdin.after(2s, "q")
  expect main() == 0 and Terminal.mode is :normal
  expect Stdout.out.contains("NO PARKING")
}

test "Ctrl-C isn't a success" {
  run_as_written()
  Stdin.after(1s, "\x03")
  expect main() == 130
}

test "Ctrl-C works straight after Esc" { expect run_with("\x1b\x03") == 130 }

test "the terminal is put back after SIGTERM" {
  run_as_written()  // If the signal were lost, the program would rightly keep running.
  Signals.after(1s, :term)
  _ = main()
  expect Terminal.mode is :normal and Signals.exit_signal == :term
}

test "it says so if there's no terminal" {
  Terminal.attached = false
  expect main() == 1 and Log.lines.any(line => line.contains("can't use the terminal"))
}

const nights = "PERMIT ONLY: DAILY, 10PM-6AM NEXT DAY\n"

fn run_with(keys: Str) -> u8 {
  run_as_written()
  Stdin.after(1s, keys)
  main()
}

fn start_with_paid_sign() {
  Terminal.columns = 100
  Fs.files["sign.txt"] = copy paid_sign.bytes
}

// What it wrote once it had left the full screen.
fn printed() -> Text {
  (_, some(after)) = Stdout.out.cut_bytes("\x1b[?1049l") else panic("it didn't leave")
  after.utf8_lossy()
}

test "Ctrl-C during a suggestion prints her own sign, and leaves the file" {
  start_with_paid_sign()
  Stdin.after(2s, "qt{right}{down}+")
  Stdin.after(3s, "\x03")
  expect run_with("nv") == 130 and Stdout.out.contains("Suggestion 1")
  expect printed() == paid_with_no_parking and Fs.files["sign.txt"] == paid_sign
}

test "SIGTERM prints an unsaved sign, leaves the file, and ends the program by that signal" {
  start_with_paid_sign()
  Signals.after(2s, :term)
  _ = run_with("n")
  expect printed() == paid_with_no_parking and Fs.files["sign.txt"] == paid_sign
  expect Signals.exit_signal == :term
}

test "capitals quit, save and discard, and a free curb is saved as an empty file" {
  start_with_paid_sign()
  Stdin.after(2s, "S")
  expect run_with("{whole_week}fQ") == 0 and Stdout.out.contains("The sign isn't saved")
  expect Fs.files["sign.txt"].is_empty()

  window = Window.open("sign.txt")
  expect window.top_row() == "Curb sign (saved): sign.txt"
    and window.screen.contains("Sign: 0 lines")
  expect run_with("nQD") == 0 and Fs.files["sign.txt"].is_empty()
}

test "a saved sign is opened, added to and saved again" {
  Fs.files["sign.txt"] = copy "\u{feff}{nights}".bytes
  expect run_with(each("nsq", "nqs")) == 0
  expect Fs.files["sign.txt"] == "NO PARKING: MON, 9AM-9:30AM\n{nights}"
}

test "a file in another order opens as the same grid, and is shown and saved in order" {
  permit = "PERMIT ONLY: MON-FRI, 8PM-6AM NEXT DAY\n"
  no_parking = "NO PARKING: MON-FRI, 7AM-9AM\nNO PARKING: MON-FRI, 4PM-6PM\n"
  paid = "2 HR PAID PARKING: MON-SAT, 8AM-8PM (EXCEPT AS ABOVE)\n"
  Fs.files["sign.txt"] = copy "{permit}{no_parking}{paid}".bytes
  expect run_with("sq") == 0
  expect Fs.files["sign.txt"] == "{no_parking}{permit}{paid}"
  expect Stdout.out.cut_bytes("PERMIT ONLY: MON-FRI").0.contains("NO PARKING: MON-FRI, 4PM-6PM")
}

test "limits and exemptions are saved strictest first, however they were typed" {
  sign = """
    PERMIT ONLY: SAT, 8AM-6PM
    4 HR PAID PARKING, PERMITS EXEMPT: FRI, 8AM-6PM
    PAID PARKING: THU, 8AM-6PM
    1 HR PARKING, PERMITS EXEMPT: WED, 8AM-6PM
    2 HR PARKING: TUE, 8AM-6PM
    2 HR PARKING, PERMITS EXEMPT: MON, 8AM-6PM
    """
  Fs.files["sign.txt"] = sign.lines().reversed().join("\n").lower_ascii().into_bytes()
  expect run_with("sq") == 0 and Fs.files["sign.txt"] == "{sign}\n"
}

test "the command line can name the file" {
  Env.arguments = ["elm.txt"]
  expect run_with("lsq") == 0
  expect Fs.files["elm.txt"] == "LOADING ONLY: MON, 9AM-9:30AM\n" and not Fs.files.has("sign.txt")
}

test "a save, from either key, touches no file but the one that was named" {
  Env.arguments = ["elm.txt"]
  for name in ["sign.txt", "elm.txt"] { Fs.files[name] = copy nights.bytes }
  expect run_with(each("nsq", "nqs")) == 0
  expect Fs.files.size == 2 and Fs.files["sign.txt"] == nights
  expect Fs.files["elm.txt"] == "NO PARKING: MON, 9AM-9:30AM\n{nights}"
}

test "a file in a missing folder is refused at the start, and nothing is made" {
  Env.arguments = ["nope/elm.txt"]
  expect run_with("q") == 1 and Fs.files.is_empty() and not Fs.is_folder("nope")
  expect Log.lines == ["curbsign: can't open nope/elm.txt: its folder is missing"]
}

test "a device is refused at the start" {
  Env.arguments = ["/dev/null"]
  expect run_with("q") == 1
  expect Log.lines is [line] and line.contains(`"/dev/null": it's a pipe, a socket or a device`)
}

test "a second file on the command line is refused" {
  Env.arguments = ["elm.txt", "oak.txt"]
  expect main() == 2 and Fs.files.is_empty()
}

// Either suggestion for this sign would save a line.
const late_friday = "PERMIT ONLY: MON-THU, 9AM-6PM\nPERMIT ONLY: FRI, 9:30AM-6PM\n"

test "a y that's typed ahead doesn't approve a suggestion that was never drawn" {
  Fs.files["sign.txt"] = copy late_friday.bytes
  (first, second) = each(("+", "vy"), ("v", "vy"), ("v", "\x1b\x1b[Cvy"))
  Stdin.after(2s, second)
  Stdin.after(3s, "\x1b")
  Stdin.after(4s, "sq")
  expect run_with(first) == 0 and Fs.files["sign.txt"] == late_friday
}

test "a y approves as soon as the suggestion has been drawn" {
  Fs.files["sign.txt"] = copy late_friday.bytes
  Stdin.after(1s + 1ms, "ysq")
  expect run_with("v") == 0 and Stdout.out.contains("FREE PARKING → PERMIT ONLY")
  expect Fs.files["sign.txt"] == "PERMIT ONLY: MON-FRI, 9AM-6PM\n"
}

test "a y that's typed ahead doesn't take a tip that was never drawn" {
  Fs.files["sign.txt"] = copy late_friday.bytes
  Stdin.after(2s, "sq")
  expect run_with(each("ny", "nyy")) == 0
  expect Fs.files["sign.txt"].starts_with("NO PARKING: MON, 9AM-9:30AM\n")
  expect Fs.files["sign.txt"].contains("FRI, 9:30AM-6PM")
}

// Esc and P may begin a terminal's reply, so they're held back for a moment.
test "Alt and a letter paints nothing, even if its two bytes come in two reads" {
  Fs.files["sign.txt"] = copy nights.bytes
  Stdin.after(500ms, "\x1b")
  Stdin.after(500ms + each(0ms, 10ms, 45ms), each("n", "P"))
  expect run_with("sq") == 0 and Fs.files["sign.txt"] == nights
}

test "Esc and a later letter are two keys" {
  Stdin.after(1.1s, "nsq")
  expect run_with("\x1b") == 0 and Fs.files["sign.txt"] == "NO PARKING: MON, 9AM-9:30AM\n"
}

test "nothing is written unless she saves" {
  Fs.files["sign.txt"] = copy nights.bytes
  expect run_with(each("q", "nqd", "nuq")) == 0 and Fs.files["sign.txt"] == nights
}

test "a file that isn't a sign is left alone" {
  Fs.files["sign.txt"] = copy "{nights}buy milk".bytes
  expect run_with("nsq") == 1 and Fs.files["sign.txt"] == "{nights}buy milk"
  expect Log.lines.any(line => line.contains("isn't a sign: line 2: expected a rule"))
}

test "a file that misuses an exemption or a limit is refused, with the line and the reason" {
  exemption = "only paid or time-limited parking can have PERMITS EXEMPT"
  (line, reason) = each(
    ("NO PARKING, PERMITS EXEMPT: MON, 8AM-6PM", exemption),
    ("30 MIN LOADING ONLY, PERMITS EXEMPT: MON, 8AM-6PM", exemption),
    ("FREE PARKING, PERMITS EXEMPT: MON, 8AM-6PM", exemption),
    ("PARKING: MON, 8AM-6PM", "PARKING needs a time limit, such as 2 HR PARKING"),
    ("PAID PARKING, PERMITS EXEMPT: SAT, 9AM-NOON", "it contradicts a line above it"),
  )

  Fs.files["sign.txt"] = copy "PAID PARKING: SAT, 9AM-6PM\n{line}\n".bytes
  expect run_with("q") == 1
  expect Log.lines == ["curbsign: sign.txt isn't a sign: line 2: {reason}"]
}

const weekdays = "PAID PARKING: MON-FRI, 8AM-6PM\n"

test "a file is refused if some of its words would be dropped, with the line and the reason" {
  no_effect = "it would have no effect, since no half hour that it names gets its rule"
  stray_day = "a day after EXCEPT isn't among the days before it"
  (line, reason) = each(
    ("NO PARKING: TUE, 8AM-10AM (EXCEPT AS ABOVE)", no_effect),
    ("NO PARKING: SAT EXCEPT SAT, 9AM-5PM", no_effect),
    ("NO PARKING: MON-FRI EXCEPT WED, SAT, 6PM-8PM", stray_day),
    ("NO PARKING: MON-FRI EXCEPT WED, SAT, 9AM-5PM", stray_day),
  )

  Fs.files["sign.txt"] = copy "{weekdays}{line}\n".bytes
  expect run_with("sq") == 1 and Fs.files["sign.txt"] == "{weekdays}{line}\n"
  expect Log.lines == ["curbsign: sign.txt isn't a sign: line 2: {reason}"]
}

test "a line opens if it's true of some half hour, even if it adds nothing" {
  (line, above) = each(
    ("PAID PARKING: TUE, 8AM-10AM", ""),
    ("FREE PARKING: SUN, ALL DAY", ""),
    ("NO PARKING: TUE, 7AM-10AM (EXCEPT AS ABOVE)", "NO PARKING: TUE, 7AM-8AM\n"),
    ("NO PARKING: FRI-TUE EXCEPT SUN, 6PM-8PM", "NO PARKING: MON, TUE, FRI & SAT, 6PM-8PM\n"),
  )

  Fs.files["sign.txt"] = copy "{weekdays}{line}\n".bytes
  expect run_with("sq") == 0 and Fs.files["sign.txt"] == "{above}{weekdays}"
}

test "an exemption alone makes another sign, and an s soon after the warning leaves it" {
  run_as_written()
  by_hand = "PAID PARKING, PERMITS EXEMPT: MON-FRI, 9AM-6PM\n"
  Fs.files["sign.txt"] = copy "PAID PARKING: MON-FRI, 9AM-6PM\n".bytes
  for (at, keys) in [(2s, "ns"), (2.2s, "s"), (3.2s, "s"), (4s, "q")] { Stdin.after(at, keys) }
  (exit_code, _) = tasks.all(
    () => main(),
    () => {
      _ = tasks.sleep(1s)
      Fs.files["sign.txt"] = copy by_hand.bytes
      _ = tasks.sleep(2s)
      expect Fs.files["sign.txt"] == by_hand and Stdout.out.contains("now holds another sign")
    },
  )

  expect exit_code == 0
    and Fs.files["sign.txt"]
      == "NO PARKING: MON, 9AM-9:30AM\nPAID PARKING: MON-FRI, 9AM-6PM (EXCEPT AS ABOVE)\n"
}

test "a file that isn't text is left alone" {
  Fs.files["sign.txt"] = [0xff]
  expect run_with("nsq") == 1 and Fs.files["sign.txt"] == [0xff]
}

test "a file that stops being a sign is left alone, and she can save once it's out of the way" {
  run_as_written()
  other = each(copy "buy milk".bytes, [0xff])
  Stdin.after(2s, each("ns", "nqs"))
  Stdin.after(4s, "sq")
  (exit_code, _) = tasks.all(
    () => main(),
    () => {
      _ = tasks.sleep(1s)
      Fs.files["sign.txt"] = other
      _ = tasks.sleep(2s)
      expect Fs.files["sign.txt"] == other and Stdout.out.contains("NOT SAVED: sign.txt")
      _ = Fs.files.swap_remove("sign.txt")
    },
  )

  expect exit_code == 0 and Fs.files["sign.txt"] == "NO PARKING: MON, 9AM-9:30AM\n"
}

test "a failed save doesn't quit, and Ctrl-C prints the sign that would be lost" {
  Fs.free_bytes = 0
  Stdin.after(2s, "\x03")
  expect run_with("nqs") == 130
  expect Stdout.out.contains("NOT SAVED") and Stdout.out.ends_with("NO PARKING: MON, 9AM-9:30AM\n")
}

// The file's own sync works, and it takes its place, but the folder's sync then fails.
test "after a save that failed late, undoing doesn't pass for saved" {
  Fs.files["sign.txt"] = copy nights.bytes
  Fs.syncs_before_failure = 1
  Stdin.after(2s, "uq")
  Stdin.after(3s, "\x03")
  exit_code = run_with("ns")
  expect Fs.files["sign.txt"] == "NO PARKING: MON, 9AM-9:30AM\n{nights}"
  expect Stdout.out.contains("The sign isn't saved")
  expect exit_code == 130 and Stdout.out.ends_with(nights)
}
