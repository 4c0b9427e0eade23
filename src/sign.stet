// A grid together with its sign. Only this module can make one, so the two always agree.
import ./draft { Draft }
import ./order
import ./reading
import ./statement { Statement }
import ./week { Week }
import ./wording

pub type Sign {
  pub readonly week: Week,
  pub readonly statements: List<Statement>,
  // A line for each statement. A curb that's always free needs no sign, so this is empty.
  pub readonly text: Text,
}
  claim reads_as(@text, @week)
  // The screen shows the statements, and the file holds the text.
  claim @text == text_of(@statements)
  claim order.has_no_misplaced_rule(@statements, @week)

pub fn Sign.new(week: Week) -> Sign {
  claim result.week == week

  Sign.of(Draft(week))
}

// The search for few lines isn't proved, so its answer is read back on every call.
pub fn Sign.of(draft: Draft) -> Sign {
  claim result.week == draft.week
  claim result.line_count() <= draft.line_count()

  (week, statements) = (draft.week, order.lines_in_order(draft))
  text = text_of(statements)
  if not reads_as(text, week) { panic("the sign doesn't read back as its grid") }
  Sign { week, statements, text }
}

pub fn Sign.line_count(self) -> Size { @statements.size }

fn text_of(statements: [Statement]) -> Text {
  statements.map(line => "{wording.statement_text(line)}\n").join("")
}

fn reads_as(text: Str, week: Week) -> Bool {
  read_back = reading.read_sign(text) catch _ { return false }
  read_back == week
}
