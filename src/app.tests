import ./samples { fri, half_hours, hours, mon, wed, week_of }

const tidy = week_of([hours(:permit, mon, fri, 9, 18)])

const early_wednesday =
  week_of([hours(:permit, mon, fri, 9, 18), half_hours(:permit, wed, wed, 17, 18)])

fn after(commands: [Command]) -> App {
  var app = App(early_wednesday)
  for command in commands { _ = app.apply(command) }
  app
}

test "a suggestion changes nothing until it's been shown and approved" {
  expect after([]).suggestions.size == 2
  expect after([:review]).sign.week == early_wednesday
  expect after([:review, :cancel]).sign.week == early_wednesday
  expect after([:review, :approve]).sign.week == tidy
}

test "the tip is taken, whichever suggestion was viewed last" {
  expect after([:take_tip]).sign.week == tidy
  expect after([:review, :review, :cancel, :take_tip]).sign.week == tidy
  expect after([:take_tip, :take_tip, :undo]).sign.week == early_wednesday
}

test "approving is only for a review, and taking the tip only for the editor" {
  expect after([:approve]).sign.week == early_wednesday
  expect after([:review, :take_tip]).sign.week == early_wednesday
}

test "review goes through the suggestions, and round again" {
  expect after([:review, :review, :approve]).sign.text == "PERMIT ONLY: MON-FRI, 8:30AM-6PM\n"
  expect after([:review, :review, :review, :approve]).sign.week == tidy
}

test "there's nothing to review once the sign is tidy" {
  expect after([:review, :approve, :review]).under_review() is none
}

test "undo takes back an approval, and skips painting that changed nothing" {
  expect after([:review, :approve, :undo]).sign.week == early_wednesday
  expect after([:paint(:free), :paint(:free), :undo]).sign.week == early_wednesday
  expect after([:undo]).sign.week == early_wednesday
}

test "undo goes back through every grid that there has been" (commands: List<Command>) {
  var app = App(early_wednesday), grids: List<Week> = [early_wednesday]
  for command in commands.first_items(20) {
    is_undo = command == :undo and app.reviewing is none
    _ = app.apply(command)
    if is_undo {
      if grids.size > 1 { _ = grids.pop() }
      expect app.sign.week == grids.last()
    } else if app.sign.week != grids.last() {
      grids.push(app.sign.week)
    }
  }
}
