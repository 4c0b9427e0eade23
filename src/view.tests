// What holds of the whole view, whatever the keys.
import io
import system { FakeDisk }
import ./screens { row, sign_on }
import ./window {
  Window, down, early_wednesday, end, escape, home, left, right, screen_after, smallest, up,
}

with Fs, Disk, FileInfo, FileControl = FakeDisk.new()

test "the example in README.md runs as it's shown" {
  var window = Window.open("elm-street.txt", smallest)
  window.press("tttt {right.repeat(17)}{down.repeat(4)}p")
  expect window.sign() == "2 HR PAID PARKING: MON-FRI, 9AM-6PM\n"
  window.press(" {left.repeat(3)}{up.repeat(4)}n{left.repeat(2)}")
  expect window.screen.contains("Arriving MON 3PM: 2 HR PAID PARKING")
  expect row(window.screen, "Paying") == "Paying Leave by MON 4PM 1h NO PARKING begins"
  window.press("sq")
  expect window.has_quit()
  expect io.read_text("elm-street.txt")
    == "NO PARKING: MON-FRI, 4PM-6PM\n2 HR PAID PARKING: MON-FRI, 9AM-4PM\n"
}

test "a tiny window is drawn as far as it goes" {
  var window = Window.blank((each(1, 5, 40), each(1, 3, 10)))
  window.press("n")
  expect window.frame().rows > 0
}

test "no key paints while she's asked about quitting" {
  var window = Window.blank()
  window.press("nq")
  expect window.is_asking()
  for keys in ["fuv", "y", escape] { window.press(keys) }
  expect window.screen == screen_after("n")
}

test "no keys crash it, and a save holds the sign that's shown" (
  choices: List<u8>,
  is_one_burst: Bool,
) {
  keys = [left, right, up, down, home, end, escape] + "+- tnlpwerfuvy".chars.map(key => "{key}")
  typed = choices.first_items(20).map(choice => copy keys[choice % keys.size])
  var window = Window.blank((120, 60))
  if is_one_burst {
    window.press(typed.join(""))
  } else {
    for key in typed { window.press(key) }
  }

  for key in [escape, "s"] { window.press(key) }
  expect io.read_text("elm.txt") == sign_on(window.screen)
}

type Press =
  | paint
  | exempt
  | move
  | block
  | limit
  | undo
  | view
  | approve
  | escape
  | save
  | quit
  | shrink

// It begins with a suggestion on offer, and goes by the screen to tell what each key may do.
test "only a brush, e, u or a y that could be seen alters the grid, and s saves what's on screen" (
  presses: List<Press>,
) {
  set_time_limit(120s)
  var size = (120, 60), window = Window.blank(size)
  window.press(early_wednesday)
  for pressed in presses.first_items(12) {
    screen = copy window.screen
    (week, file) = (window.grid(), Fs.files.get("elm.txt").map(bytes => copy bytes))
    is_asking = window.is_asking()
    is_editing = screen.contains("Arriving") and not is_asking

    if pressed == :shrink {
      size = if size.0 == 120 { (79, 60) } else { (120, 60) }
      window.resize(size)
    }

    window.press(key_for(pressed))
    if window.has_quit() { window = Window(window.state.document, size) }

    has_whole_tip = is_editing and screen.contains("Tip:") and not screen.contains(" more saves")
    may_alter = (is_editing and pressed is :paint | :exempt | :undo)
      or (pressed == :approve and (has_whole_tip or screen.contains("but alters these rules")))
    expect may_alter or window.grid() == week

    if pressed == :save and (is_editing or is_asking) {
      expect io.read_text("elm.txt") == window.sign()
    } else {
      expect Fs.files.get("elm.txt") == file
    }
  }
}

table key_for(pressed: Press) -> Str {
  :paint   => "n"
  :exempt  => "e"
  :move    => right
  :block   => " "
  :limit   => "t"
  :undo    => "u"
  :view    => "v"
  :approve => "y"
  :escape  => escape
  :save    => "s"
  :quit    => "q"
  :shrink  => ""
}
