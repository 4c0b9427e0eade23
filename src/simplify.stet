// Finds small changes to the grid that would save a line. It only proposes them.
import ./draft { Draft }
import ./order
import ./sign { Sign }
import ./statement { Length, Period, Statement, TimeOfDay, days_where, week_under }
import ./week { Rule, Slot, Week, slots_per_day, slots_per_week, wrap_slot }

// A small change alters at most an hour of any day, and three hours of the week.
const max_slots_a_day = 2
const max_slots_a_week = 6

// Each idea takes a whole new sign to judge, and a longer sign takes longer. So ideas are tried,
// the smallest first, until about this many lines have been written. That's every idea for a sign
// of ten lines or so, and it keeps the keys quick on a grid of noise.
const line_budget = 4000

pub type Suggestion { pub readonly before: Sign, pub readonly after: Sign }
  claim @after.statements.size < @before.statements.size
  claim is_small(@before.week, @after.week)
  claim @after.week != @before.week

// The rule in minutes, apart from the code's measure and constants. Don't merge the two.
spec fn is_small(before: Week, after: Week) -> Bool {
  minutes_altered(before, after, 0, 7 * 48) <= 3 * 60 and every day in 0..7 {
    minutes_altered(before, after, day * 48, day * 48 + 48) <= 60
  }
}

spec fn minutes_altered(before: Week, after: Week, first: Int, end: Int) -> Int {
  30 * range_list(first, end).count(slot => before.rules.get(slot) != after.rules.get(slot))
}

// One stretch of the week that a suggestion alters.
pub data Change { first: Slot, length: Length, from: Rule, to: Rule }

pub fn Change.when(self) -> Period {
  claim every slot in 0..336 { result.holds(slot) == @holds(slot) }

  statement.stretch(@first, @length)
}

spec fn Change.holds(self, slot: Int) -> Bool { statement.is_within(slot, @first, @length) }

fn Change.runs_into(self, next: Change) -> Bool {
  wrap_slot(@first + @length) == next.first and @from == next.from and @to == next.to
}

// Returns those that save the most lines first, and among those the smallest.
pub fn suggestions_for(current: Sign) -> List<Suggestion> {
  claim every suggestion in result { suggestion.before == current }

  var found = List<Suggestion>()
  ideas = small_ideas(current)
  tried = ideas.first_items(line_budget / (current.line_count() + 1))
  draft_lines = Draft(current.week).line_count()
  for idea in tried {
    // Most ideas save nothing, which shows before their lines are worded and read back. Putting a
    // draft in order now and then saves a line, but it's slow on a sign that's too long to try
    // every idea, so there the draft itself has to be shorter.
    draft = Draft(idea)
    is_shorter = if tried.size < ideas.size {
      draft.line_count() < draft_lines
    } else {
      order.lines_in_order(draft).size < current.line_count()
    }

    if not is_shorter { continue }

    if Suggestion.of(current, draft) is some(next) and not found.any(other => other.beats(next)) {
      found.push(next)
    }
  }

  found.sorted_by(suggestion => suggestion.after.line_count())
}

fn Suggestion.of(before: Sign, changed: Draft) -> Suggestion? {
  if changed.week == before.week or not is_small_change(before.week, changed.week) { return none }
  after = Sign.of(changed)
  if after.line_count() < before.line_count() { Suggestion { before, after } } else { none }
}

// Whether this saves as much as the other, by making just a part of its change.
fn Suggestion.beats(self, other: Suggestion) -> Bool {
  @lines_saved() >= other.lines_saved() and every slot, rule in @after.week.rules {
    rule == @before.week.rules[slot] or rule == other.after.week.rules[slot]
  }
}

pub fn Suggestion.lines_saved(self) -> Int { @before.line_count() - @after.line_count() }

pub fn Suggestion.has_several_changes(self) -> Bool { @changes().size > 1 }

// Lists everything that would change, in the order of the week.
pub fn Suggestion.changes(self) -> List<Change> {
  claim every change in result { is_true(change, @before.week, @after.week) }
  claim lists_all(result, @before.week, @after.week, 336)

  var changes = List<Change>()
  for slot, from in @before.week.rules {
    next = Change { first: slot, length: 1, from, to: @after.week.rules[slot] }
    if next.from == next.to { continue }

    if changes.size > 0 and changes[changes.size - 1].runs_into(next) {
      changes[changes.size - 1].length += 1
    } else {
      changes.push(next)
    }
  }

  // Sunday night runs into Monday morning.
  if changes.size > 1 and changes[changes.size - 1].runs_into(changes[0]) {
    changes[changes.size - 1].length += changes[0].length
    _ = changes.remove(0)
  }

  changes
}

// Each of its half hours has the rule that it says, and would get the other.
spec fn is_true(change: Change, before: Week, after: Week) -> Bool {
  change.from != change.to and every slot in 0..336 {
    if change.holds(slot) {
      before.rules[slot] == change.from and after.rules[slot] == change.to
    }
  }
}

// No half hour up to `end` is altered without being listed.
spec fn lists_all(changes: [Change], before: Week, after: Week, end: Int) -> Bool {
  every slot in 0..min(end, 336) {
    before.rules[slot] == after.rules[slot] or any change in changes { change.holds(slot) }
  }
}

fn changed_count(before: Week, after: Week, first: Size, end: Size) -> Int {
  claim result * 30 == minutes_altered(before, after, first, end)

  var count = 0
  for slot in first..end {
    if before.rules[slot] != after.rules[slot] { count += 1 }
  }

  count
}

fn is_small_change(before: Week, after: Week) -> Bool {
  claim result == is_small(before, after)

  changed_count(before, after, 0, slots_per_week) <= max_slots_a_week
    and every day in 0..week.days_per_week {
      changed_count(before, after, day * slots_per_day, (day + 1) * slots_per_day)
        <= max_slots_a_day
    }
}

// Returns grids that are close to this one and may have a shorter sign, the closest first.
fn small_ideas(current: Sign) -> List<Week> {
  var ideas = Set<Week>()
  from_lines = dropped_lines(current) + merged_lines(current)
  for idea in moved_edges(current.week) + from_lines + repeated_periods(current.week) {
    if idea != current.week and is_small_change(current.week, idea) { ideas.add(idea) }
  }

  ideas.keys().sorted_by(idea => changed_count(current.week, idea, 0, slots_per_week))
}

// An edge is a slot whose rule differs from the one before it. Each is moved by itself, and along
// with the same edge on other days. These ideas come from the grid alone, so they don't depend on
// how its sign happens to be worded or ordered.
fn moved_edges(current: Week) -> List<Week> {
  var ideas = List<Week>(), alike = Map<(TimeOfDay, Rule, Rule), List<Slot>>()
  for edge, later in current.rules {
    earlier = current.rules[wrap_slot(edge - 1)]
    if earlier == later { continue }

    ideas.append(moved_together(current, [edge]))
    alike.get_or_insert((edge % slots_per_day, earlier, later), []).push(edge)
  }

  for _, edges in alike {
    if edges.size > 1 { ideas.append(moved_together(current, edges)) }
  }

  ideas
}

// Moves these edges a little earlier, and a little later.
fn moved_together(current: Week, edges: [Slot]) -> List<Week> {
  var ideas = List<Week>(), sooner = current, delayed = current
  for step in 0..max_slots_a_day {
    for edge in edges {
      sooner.rules[wrap_slot(edge - 1 - step)] = current.rules[edge]
      delayed.rules[wrap_slot(edge + step)] = current.rules[wrap_slot(edge - 1)]
    }

    ideas.extend([sooner, delayed])
  }

  ideas
}

// Repeats each period of up to an hour on the other days that have the same rules around it.
fn repeated_periods(current: Week) -> List<Week> {
  var ideas = List<Week>()
  for first, rule in current.rules {
    if current.rules[wrap_slot(first - 1)] == rule { continue }

    for length in 1..=max_slots_a_day {
      if current.rules[wrap_slot(first + length)] != rule {
        ideas.push(repeated(current, first, length))
        break
      }
    }
  }

  ideas
}

fn repeated(current: Week, first: Slot, length: Int) -> Week {
  var idea = copy current
  for start in first % slots_per_day..slots_per_week by slots_per_day {
    is_alike = [-1, length].all(offset => {
      current.rules[wrap_slot(start + offset)] == current.rules[wrap_slot(first + offset)]
    })

    if not is_alike { continue }
    for slot in start..start + length { idea.rules[wrap_slot(slot)] = current.rules[first] }
  }

  idea
}

fn dropped_lines(current: Sign) -> List<Week> {
  lines = current.statements
  List.filled_by(lines.size, index => week_under(lines[..index] + lines[index + 1..]))
}

// Gives two lines of one rule the same hours, so that one line can name the days of both.
fn merged_lines(current: Sign) -> List<Week> {
  var ideas = List<Week>()
  for second, lower in current.statements {
    for first, upper in current.statements[..second] {
      if upper.rule != lower.rule { continue }
      for period in shared_hours(upper.period, lower.period) {
        var lines = copy current.statements
        (lines[first].period, lines[second].period) = (period, period)
        ideas.push(week_under(lines))
      }
    }
  }

  ideas
}

// Returns periods on the days of both, which start when either does and end when either does.
fn shared_hours(a: Period, b: Period) -> List<Period> {
  days = days_where(day => a.days[day] or b.days[day])
  var periods = List<Period>()
  for start in [a.start, b.start] {
    for end in [a.start + a.length, b.start + b.length] {
      if 1 <= end - start <= slots_per_day {
        periods.push_unique(Period { days, start, length: end - start })
      }
    }
  }

  periods
}
