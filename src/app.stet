// The editor's state, and what the officer can do to it. It knows nothing about keys or the screen.
import ./cursor { Cursor, Move }
import ./sign { Sign }
import ./week { Limit, Rule, Week }

pub type Brush = no_parking | loading | paid | permit | free

pub fn Brush.rule(self, limit: Limit) -> Rule {
  match self {
    :no_parking => :no_parking
    :loading => :loading(limit)
    :paid => :paid(limit)
    :permit => :permit
    :free => :free
  }
}

pub type Command = move(Move) | toggle_block | cancel | next_limit | paint(Brush)

const monday_morning = 9 * 60

pub type App {
  pub readonly sign: Sign,
  pub readonly cursor: Cursor = Cursor(monday_morning),
  // The limit for the next paid or loading period that's painted.
  pub readonly limit: Limit = :unlimited,
}

pub fn App.new(week: Week) -> App { App { sign: Sign(week) } }

pub fn App.apply(edit self, command: Command) {
  match command {
    :move(move) => @cursor.move(move)
    :toggle_block => if @cursor.is_selecting() {
      @cursor.drop_block()
    } else {
      @cursor.begin_block()
    }
    :cancel => @cursor.drop_block()
    :next_limit => @limit = Limit.all[(Int(@limit) + 1) % Limit.all.size]
    :paint(brush) => @paint(brush.rule(@limit))
  }
}

fn App.paint(edit self, rule: Rule) {
  var painted = copy @sign.week
  for slot in @cursor.selection().slots() { painted.rules[slot] = rule }
  @sign = Sign(painted)
  @cursor.drop_block()
}
