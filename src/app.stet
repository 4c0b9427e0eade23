// The editor's state, and what the officer can do to it. It knows nothing about keys or the screen.
import ./cursor { Cursor, Move }
import ./sign { Sign }
import ./simplify { Suggestion }
import ./week { Limit, Permits, Rule, SetLimit, Slot, Week, slots_per_week }

pub type Brush = no_parking | loading | paid | time_limited | permit | free

// It's none if the brush needs a limit and has none.
pub fn Brush.rule(self, limit: Limit) -> Rule? {
  match self {
    :no_parking => :no_parking
    :loading => :loading(limit)
    :paid => :paid(limit, :not_exempt)
    :time_limited => :time_limited(try SetLimit.of(limit), :not_exempt)
    :permit => :permit
    :free => :free
  }
}

pub type Command =
  | move(Move)
  | toggle_block
  | cancel
  | next_limit
  | paint(Brush)
  | toggle_exemption
  | undo
  | take_tip
  | review   // Shows the first suggestion, or the next.
  | approve  // Makes the change that's being shown.

// Why a command changed nothing.
pub type Refusal = no_limit_chosen | nothing_to_exempt | tip_has_more

const monday_morning = 9 * 60

pub type App {
  pub readonly sign: Sign,
  pub readonly suggestions: List<Suggestion>,
  // The position of the suggestion that's being shown for approval.
  pub readonly reviewing: Size? = none,
  pub readonly cursor: Cursor = Cursor(monday_morning),
  // The limit for the next loading, paid or time-limited period that's painted.
  pub readonly limit: Limit = :unlimited,
  // Earlier grids, the latest last. The state is copied for each key, so they're shared.
  history: List<Frozen<Week>> = [],
}
  // No suggestion is left over from an earlier grid.
  claim every suggestion in @suggestions { suggestion.before == @sign }
  claim if @reviewing is some(index) { index < @suggestions.size }

pub fn App.new(week: Week) -> App {
  sign = Sign(week)
  App { sign, suggestions: simplify.suggestions_for(sign) }
}

// The tip is the first suggestion, which is also the one that a review begins with.
pub fn App.tip(self) -> read Suggestion? { @suggestions.first() }

pub fn App.under_review(self) -> Suggestion? { @reviewing.map(index => @suggestions[index]) }

pub fn App.apply(edit self, command: Command) -> Refusal? {
  // While a suggestion is shown, the grid changes only by approval, and then to just what was
  // shown.
  claim if (old self).under_review() is some(shown) {
    @sign.week == if command == :approve { shown.after.week } else { old @sign.week }
  }

  // At any other time, it changes only by painting, undoing or taking the tip.
  claim if old @reviewing is none
      and command is not (:paint(_) | :toggle_exemption | :undo | :take_tip) {
    @sign == old @sign
  }

  // The tip is taken just if it has no change but the one that its row gives, and she stays where
  // she is.
  claim if old @reviewing is none and command == :take_tip {
    @reviewing is none
      and @cursor == old @cursor
      and @limit == old @limit
      and if (old @suggestions).first() is some(tip) and tip.changes().size <= 1 {
        @sign.week == tip.after.week
      } else {
        @sign == old @sign
      }
  }

  // Taking a tip alters no half hour but those on its row, and gives them only the rule it names.
  claim if old @reviewing is none and command == :take_tip {
    every slot in 0..slots_per_week {
      @sign.week.rules[slot] == (old @sign).week.rules[slot]
        or is_on_tip_row(old @suggestions, slot, @sign.week.rules[slot])
    }
  }

  claim if old @reviewing is none and command == :review {
    @under_review() == (old @suggestions).first()
  }

  // Painting sets the selected half hours, and simplifies nothing else along the way.
  claim if old @reviewing is none and command is :paint(brush) {
    if brush.rule(old @limit) is some(rule) {
      is_painted(old @sign.week, (old @cursor).selection().slots(), rule, @sign.week)
    } else {
      @sign == old @sign and @cursor == old @cursor and result == :no_limit_chosen
    }
  }

  // The selected half hours that can be exempt all become so, or else all stop being so.
  claim if old @reviewing is none and command == :toggle_exemption {
    is_toggled(old @sign.week, (old @cursor).selection().slots(), @sign.week)
  }

  // Undo gives back the grid from before the latest change that hasn't been undone. Every change is
  // remembered, and nothing else is.
  claim if old @reviewing is none and command == :undo {
    if (old @history).last() is some(earlier) {
      @sign.week == earlier and @history == (old @history)[..old @history.size - 1]
    } else {
      @sign.week == old @sign.week and @history.is_empty()
    }
  } else if @sign.week == old @sign.week {
    @history == old @history
  } else {
    @history.size == old @history.size + 1
      and @history[..old @history.size] == old @history
      and @history[old @history.size] == old @sign.week
  }

  if @reviewing is some(index) {
    match command {
      :approve => @change_to(@suggestions[index].after.week)
      :review => @reviewing = (index + 1) % @suggestions.size
      :cancel => @reviewing = none
      :move(_)
        | :toggle_block
        | :next_limit
        | :paint(_)
        | :toggle_exemption
        | :undo
        | :take_tip => {}
    }

    return none
  }

  match command {
    :move(move) => @cursor.move(move)
    :toggle_block => if @cursor.is_selecting() {
      @cursor.drop_block()
    } else {
      @cursor.begin_block()
    }
    :cancel => @cursor.drop_block()
    :next_limit => @limit = Limit.all[(Int(@limit) + 1) % Limit.all.size]
    :paint(brush) => {
      rule = brush.rule(@limit) else return :no_limit_chosen
      @paint(rule)
    }
    :toggle_exemption => return @toggle_exemption()
    :undo => @undo()
    :take_tip => return @take_tip()
    :review => if not @suggestions.is_empty() { @reviewing = 0 }
    :approve => {}
  }

  none
}

spec fn is_on_tip_row(suggestions: [Suggestion], slot: Int, rule: Rule) -> Bool {
  suggestions.first() is some(tip)
    and tip.changes().first() is some(shown)
    and shown.when().holds(slot)
    and shown.to == rule
}

// The tip's row gives only its first change, and she can't approve what she hasn't been shown.
fn App.take_tip(edit self) -> Refusal? {
  tip = try @tip()
  if tip.has_several_changes() { return :tip_has_more }
  @change_to(tip.after.week)
  none
}

spec fn is_painted(before: Week, slots: [Slot], rule: Rule, after: Week) -> Bool {
  every slot in 0..slots_per_week {
    after.rules[slot] == if slots.has(slot) { rule } else { before.rules[slot] }
  }
}

fn App.paint(edit self, rule: Rule) {
  claim is_painted(old @sign.week, (old @cursor).selection().slots(), rule, @sign.week)

  var painted = copy @sign.week
  slots = @cursor.selection().slots()
  for done, slot in slots {
    invariant is_painted(@sign.week, slots[..done], rule, painted)

    painted.rules[slot] = rule
  }

  if painted != @sign.week { @change_to(painted) }
  @cursor.drop_block()
}

// These two say again what Rule's methods do. Don't merge them with the code.
spec fn is_toggled(before: Week, slots: [Slot], after: Week) -> Bool {
  is_lacking = any slot in slots {
    before.rules[slot] is :paid(_, :not_exempt) | :time_limited(_, :not_exempt)
  }

  has_permits(before, slots, if is_lacking { :exempt } else { :not_exempt }, after)
}

spec fn has_permits(before: Week, slots: [Slot], permits: Permits, after: Week) -> Bool {
  every slot in 0..slots_per_week {
    after.rules[slot] == match before.rules[slot] {
      :paid(limit, _) if slots.has(slot) => Rule.paid(limit, permits)
      :time_limited(limit, _) if slots.has(slot) => Rule.time_limited(limit, permits)
      else => before.rules[slot]
    }
  }
}

fn App.toggle_exemption(edit self) -> Refusal? {
  claim is_toggled(old @sign.week, (old @cursor).selection().slots(), @sign.week)

  slots = @cursor.selection().slots()
  is_lacking = slots.any(slot => @sign.week.rules[slot].permits() == :not_exempt)
  permits: Permits = if is_lacking { :exempt } else { :not_exempt }

  var painted = copy @sign.week
  for done, slot in slots {
    invariant has_permits(@sign.week, slots[..done], permits, painted)

    painted.rules[slot] = @sign.week.rules[slot].with_permits(permits)
  }

  if painted == @sign.week { return :nothing_to_exempt }
  @change_to(painted)
  @cursor.drop_block()
  none
}

fn App.undo(edit self) {
  if @history.pop() is some(earlier) { @set_week(earlier) }
}

fn App.change_to(edit self, week: Week) {
  @history.push(Frozen.of(@sign.week))
  @set_week(week)
}

fn App.set_week(edit self, week: Week) {
  @sign = Sign(week)
  @suggestions = simplify.suggestions_for(@sign)
  @reviewing = none
}
