import io
import system { FakeDisk }
import ./samples { Stroke, high_street_sign, paid_sign, painted_with }
import ./screens { row, sign_on }
import ./window {
  Window, down, early_wednesday, end, escape, home, left, page_down, page_up, right, screen_after,
  smallest, up, working_hours,
}

with Fs, Disk, FileInfo, FileControl = FakeDisk.new()

test "a new week is free" {
  expect screen_after("").contains("WED {"·".repeat(48)}")
  expect screen_after("").contains("needs no sign")
}

test "each brush paints the half hour at the cursor" {
  (key, rule) =
    each(("n", "NO PARKING"), ("l", "LOADING ONLY"), ("P", "PAID PARKING"), ("r", "PERMIT ONLY"))
  expect screen_after(key).contains("{rule}: MON, 9AM-9:30AM")
  expect screen_after("{key}f").contains("needs no sign")
}

test "a block is shown before it's painted" {
  var window = Window.blank()
  window.press(working_hours)
  expect window.screen.contains("Selected MON-FRI, 9AM-6PM.")
  expect ui.highlighted_text(window.frame()).trim() == List.filled(5, "·".repeat(18)).join("\n")
}

test "a block is painted with the chosen limit" {
  screen = screen_after("tttt{working_hours}p")
  expect screen.contains("FRI {"·".repeat(18)}P2h{"P".repeat(15)}{"·".repeat(12)}")
  expect screen.contains("Sign: 1 line") and screen.contains("2 HR PAID PARKING: MON-FRI, 9AM-6PM")
}

test "t goes round the limits, which no parking and permit periods don't take" {
  presses = each(0..=7)
  limit = ["", "15 MIN ", "30 MIN ", "1 HR ", "2 HR ", "3 HR ", "4 HR ", ""][presses]
  expect sign_on(screen_after("{"t".repeat(presses)}n{right}l{right}r{right}p")).lines() == [
    "NO PARKING: MON, 9AM-9:30AM",
    "{limit}LOADING ONLY: MON, 9:30AM-10AM",
    "PERMIT ONLY: MON, 10AM-10:30AM",
    "{limit}PAID PARKING: MON, 10:30AM-11AM",
  ]
}

test "each cell of the grid shows its own half hour" (strokes: List<Stroke>) {
  week = painted_with(strokes.first_items(3))
  screen = Window.on_grid(week, (80, 24)).screen
  for day, name in ["MON", "TUE", "WED", "THU", "FRI", "SAT", "SUN"] {
    for time, cell in row(screen, name).char_list()[4..4 + 48] {
      rule = week.rules[day * 48 + time]
      letter = match rule {
        :no_parking => 'N'
        :loading(_) => 'L'
        :permit => 'R'
        :paid(_, :not_exempt) => 'P'
        :paid(_, :exempt) => 'p'
        :time_limited(_, :not_exempt) => 'W'
        :time_limited(_, :exempt) => 'w'
        :free => '·'
      }

      is_limit = rule.limit() != :unlimited and (cell.is_digit() or cell is 'h' | 'm')
      expect cell == letter or is_limit
    }
  }
}

test "Esc or Space drops a block" {
  var window = Window.blank()
  for keys in ["{working_hours}{each(escape, " ")}", "p"] { window.press(keys) }
  expect window.screen.contains("PAID PARKING: FRI, 5:30PM-6PM")
}

test "a night can be painted across the end of the week" {
  expect screen_after("{home} {left}n").contains("NO PARKING: SUN, 11:30PM-12:30AM NEXT DAY")
  expect screen_after("{home} {end}{up}r").contains("PERMIT ONLY: SUN & MON, ALL DAY")
}

test "a wide window has wider cells, and a tiny one is drawn as far as it goes" {
  expect Window.blank((130, 30)).screen.contains("WED {"·".repeat(96)}")
  var tiny = Window.blank((each(1, 5, 40), each(1, 3, 10)))
  tiny.press("n")
  expect tiny.frame().rows > 0
}

test "each driver is told when to leave, and why" {
  screen = screen_after("tttt{working_hours}p{right}n{left.repeat(3)}")
  expect screen.contains("Arriving FRI 4:30PM: 2 HR PAID PARKING")
  expect row(screen, "Paying") == "Paying Leave by FRI 6PM 1h 30m NO PARKING begins"
  expect row(screen, "Not paying") == "Not paying May not park"
  expect row(screen_after(""), "Delivery") == "Delivery No need to leave"
}

test "the arrival can be any minute" {
  screen = screen_after("tttt{working_hours}p{left.repeat(6)}++=+-")
  expect screen.contains("Arriving FRI 2:33PM")
  expect row(screen, "Paying") == "Paying Leave by FRI 4:33PM 2h 2 HR limit is up"
}

test "a stay over the weekend runs into Monday" {
  screen = screen_after("{working_hours}r{right}")
  expect row(screen, "Paying") == "Paying Leave by MON 9AM 2d 15h PERMIT ONLY begins"
  expect row(screen, "Permit holder") == "Permit holder No need to leave"
}

test "a change that would save a line is pointed out" {
  expect not screen_after("{working_hours}p").contains("Tip")
  screen = screen_after(early_wednesday)
  expect screen.contains("Sign: 2 lines")
  expect row(screen, "Tip") == "Tip: WED, 8:30AM-9AM → FREE PARKING saves 1 line. y approve v view"
}

test "the top row says whether the sign is saved" {
  expect screen_after("").starts_with("Curb sign (new): elm.txt")
  expect screen_after("n").starts_with("Curb sign (unsaved changes)")
  expect screen_after("ns").starts_with("Curb sign (saved)")
  expect screen_after("nsu").starts_with("Curb sign (unsaved changes)")
}

test "a sign that hasn't been approved isn't saved" {
  _ = screen_after("{early_wednesday}vs")
  expect not Fs.files.has("elm.txt")
}

test "no key paints while she's asked about quitting" {
  var window = Window.blank()
  window.press("nq")
  expect window.is_asking()
  for keys in ["fuv", "y", escape] { window.press(keys) }
  expect window.screen == screen_after("n")
}

test "the pointer on the hours never leaves half of a label" {
  expect screen_after("").contains("12am  3am   6am   ▼     noon")
  expect screen_after(left).contains("12am  3am   6am  ▼9am   noon")
}

test "a long sign scrolls" {
  ragged = "n{right}l{right}p{right}r{right}t".repeat(4)
  expect not screen_after(ragged).contains("1 HR PAID PARKING")
  expect screen_after("{ragged}{page_down}").contains("1 HR PAID PARKING")
}

test "PgDn and PgUp scroll the sign as far as either end" {
  var window = Window.on_sign(high_street_sign, smallest)
  lines = high_street_sign.lines()
  for (key, top) in [
    ("", 0),
    (page_down, 1),
    (page_down, 2),
    (page_down, 2),
    (page_up, 1),
    (page_up, 0),
  ] {
    window.press(key)
    expect sign_on(window.screen).lines() == lines[top..top + 2]
  }
}

test "a half hour is two columns wide once there's room for that and the legend" {
  (columns, monday) =
    each((125, "MON RRRRRRRRRRRR··L30mP2h"), (126, "MON RRRRRRRRRRRRRRRRRRRRRRRR····L30mLLLLP2h"))

  screen = Window.on_sign(high_street_sign, (columns, 24)).screen
  expect row(screen, "MON").starts_with(monday)
  expect screen.contains(" n  No parking      N") and screen.contains(" t  Time limit: NO LIMIT")
}

test "the reason that a key did nothing stays through a save and a scroll, until she moves" {
  var window = Window.on_sign(paid_sign)
  for key in ["w", "s", page_down] {
    window.press(key)
    expect window.bottom_row() == "Nothing painted: choose a limit with t, and then press w."
  }

  before = window.screen
  window.press("\x1b[1;3C")  // Alt-Right
  expect window.screen == before

  window.press("+")
  expect window.screen.contains("Arriving MON 9:01AM")
  expect window.bottom_row()
    == "Arrows move  +/- minute  Space select  u undo  PgUp/Dn scroll  s save  q quit"
}

test "no keys crash it, and a save holds the sign that's shown" (
  choices: List<u8>,
  is_one_burst: Bool,
) {
  keys = [left, right, up, down, home, end, escape] + "+- tnlpwerfuvy".chars.map(key => "{key}")
  typed = choices.first_items(20).map(choice => copy keys[choice % keys.size])
  var window = Window.blank((120, 60))
  if is_one_burst {
    window.press(typed.join(""))
  } else {
    for key in typed { window.press(key) }
  }

  for key in [escape, "s"] { window.press(key) }
  expect io.read_text("elm.txt") == sign_on(window.screen)
}

type Press =
  | paint
  | exempt
  | move
  | block
  | limit
  | undo
  | view
  | approve
  | escape
  | save
  | quit
  | shrink

// It begins with a suggestion on offer, and goes by the screen to tell what each key may do.
test "only a brush, e, u or a y that could be seen alters the grid, and s saves what's on screen" (
  presses: List<Press>,
) {
  set_time_limit(120s)
  var size = (120, 60), window = Window.blank(size)
  window.press(early_wednesday)
  for pressed in presses.first_items(12) {
    screen = copy window.screen
    (week, file) = (window.grid(), Fs.files.get("elm.txt").map(bytes => copy bytes))
    is_asking = window.is_asking()
    is_editing = screen.contains("Arriving") and not is_asking

    if pressed == :shrink {
      size = if size.0 == 120 { (79, 60) } else { (120, 60) }
      window.resize(size)
    }

    window.press(key_for(pressed))
    if window.has_quit() { window = Window(window.state.document, size) }

    has_whole_tip = is_editing and screen.contains("Tip:") and not screen.contains(" more saves")
    may_alter = (is_editing and pressed is :paint | :exempt | :undo)
      or (pressed == :approve and (has_whole_tip or screen.contains("but alters these rules")))
    expect may_alter or window.grid() == week

    if pressed == :save and (is_editing or is_asking) {
      expect io.read_text("elm.txt") == window.sign()
    } else {
      expect Fs.files.get("elm.txt") == file
    }
  }
}

table key_for(pressed: Press) -> Str {
  :paint   => "n"
  :exempt  => "e"
  :move    => right
  :block   => " "
  :limit   => "t"
  :undo    => "u"
  :view    => "v"
  :approve => "y"
  :escape  => escape
  :save    => "s"
  :quit    => "q"
  :shrink  => ""
}
