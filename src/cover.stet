// Finds a few periods that take in every slot of one rule. That's a set cover problem, so the
// search is exact for the grids that people draw, and settles for the best so far on a very ragged
// one.
import ./slot_set { SlotSet }
import ./statement { Period, all_times, day_count, days_where }
import ./week { Slot, days_per_week, slots_per_day, slots_per_week, wrap_slot }

// How many choices the search tries, once it has an answer, in the hope of a shorter one.
const max_tries = 200

data Candidate { period: Period, slots: SlotSet }

// Returns periods that hold all of `needed`, and nothing outside `allowed`, which includes
// `needed`.
pub fn cover(needed: SlotSet, allowed: SlotSet) -> List<Period> {
  if needed.is_empty() { return [] }
  if allowed.count() == slots_per_week { return trim_all([all_times], needed) }

  problem = Problem(needed, allowed)
  var search = Search {}
  search.extend(problem, needed)
  trim_all(search.best.map(index => problem.candidates[index].period), needed)
}

// Returns the periods that fit in `allowed` and can't be made larger. Any other fits inside one of
// these, so nothing is lost by leaving it out.
fn largest_periods(allowed: SlotSet) -> List<Period> {
  var periods = allowed.stretches().filter(period => period.length > slots_per_day)
  room = allowed.run_lengths()
  for start in 0..slots_per_day {
    lengths =
      List.filled_by(days_per_week, day => min(room[day * slots_per_day + start], slots_per_day))
    for index, length in lengths {
      if length == 0 or lengths[..index].has(length) { continue }

      days = days_where(day => lengths[day] >= length)
      has_earlier_start = every day in 0..days_per_week {
        not days[day] or allowed.has(wrap_slot(day * slots_per_day + start - 1))
      }

      if length == slots_per_day or not has_earlier_start {
        periods.push(Period { days, start, length })
      }
    }
  }

  periods
}

type Problem {
  // The smallest come first, so that ties go to the one that needs the fewest exceptions.
  candidates: List<Candidate>,
  // The needed slots, those that are in the fewest candidates first.
  hardest_first: List<Slot>,
  // For each slot, those that could be on the same line.
  companions: List<SlotSet>,
}

fn Problem.new(needed: SlotSet, allowed: SlotSet) -> Problem {
  var candidates = List<Candidate>(), hardest_first = List<Slot>()
  var companions = List.filled(slots_per_week, SlotSet()), choices = [0; slots_per_week]
  for period in largest_periods(allowed)
      .sorted_by(period => day_count(period.days) * period.length) {
    slots = SlotSet.of_period(period).intersection(needed)
    if slots.is_empty() or candidates.any(earlier => earlier.slots == slots) { continue }

    candidates.push(Candidate { period, slots })
    slots.each(slot => {
      companions[slot] = companions[slot].union(slots)
      choices[slot] += 1
    })
  }

  needed.each(slot => hardest_first.push(slot))
  hardest_first.sort_by_int(slot => choices[slot])
  Problem { candidates, hardest_first, companions }
}

// Counts slots of which no two can share a line, so no cover has fewer lines.
fn Problem.lower_bound(self, uncovered: SlotSet) -> Int {
  var left = uncovered, lines = 0
  for slot in @hardest_first {
    if left.has(slot) { (left, lines) = (left.without(@companions[slot]), lines + 1) }
  }

  lines
}

// `chosen` and `best` are positions in the problem's candidates.
type Search { chosen: List<Size> = [], best: List<Size> = [], tries: Int = 0 }

fn Search.extend(edit self, problem: Problem, uncovered: SlotSet) {
  slot = problem.hardest_first.first_where(slot => uncovered.has(slot)) else {
    @best = @chosen
    return
  }

  var options = List<Size>()
  for index, candidate in problem.candidates {
    if candidate.slots.has(slot) { options.push(index) }
  }

  options.sort_by_int(index => -problem.candidates[index].slots.intersection(uncovered).count())

  fewest = @chosen.size + problem.lower_bound(uncovered)
  for index in options {
    if not @best.is_empty() {
      if fewest >= @best.size or @tries >= max_tries { return }
      @tries += 1
    }

    @chosen.push(index)
    @extend(problem, uncovered.without(problem.candidates[index].slots))
    _ = @chosen.pop()
  }
}

// Cuts each period down to what only it says. Whole days go first, so that a short Saturday is
// "SAT, 9AM-NOON", and doesn't split the other days at noon.
fn trim_all(take periods: List<Period>, needed: SlotSet) -> List<Period> {
  periods.sort_by_int(period => period.length)
  trim_each(edit periods, needed, without_idle_days)
  trim_each(edit periods, needed, without_idle_hours)
  periods.sorted_by(period => (period.days.find(true) else panic("it has a day"), period.start))
}

// Calls `trim` with each period and the needed slots that no other has. It drops one that has none.
fn trim_each(edit periods: List<Period>, needed: SlotSet, trim: fn(Period, SlotSet) -> Period) {
  var sets = periods.map(period => SlotSet.of_period(period)), kept = List<Period>()
  for index, period in periods {
    sets[index] = SlotSet()
    var own = needed.intersection(SlotSet.of_period(period))
    for other in sets { own = own.without(other) }
    if own.is_empty() { continue }

    trimmed = trim(period, own)
    sets[index] = SlotSet.of_period(trimmed)
    kept.push(trimmed)
  }

  periods = kept
}

fn without_idle_days(period: Period, own: SlotSet) -> Period {
  days = days_where(day => {
    period.days[day] and any offset in 0..period.length {
      own.has(wrap_slot(day * slots_per_day + period.start + offset))
    }
  })

  Period { ..period, days }
}

fn without_idle_hours(period: Period, own: SlotSet) -> Period {
  var first: Int = period.length, last = 0
  for index, slot in period.slots() {
    offset = index % period.length
    if own.has(slot) { (first, last) = (min(first, offset), max(last, offset)) }
  }

  statement.period_of(period.days, period.start + first, last - first + 1)
}
