// How long a driver who arrives at a given minute may stay.
import ./week {
  Limit, Minute, Rule, Week, longest_limit, minutes_per_slot, minutes_per_week, slots_per_week,
}

pub table Driver | title: Str {
  not_paying     | "Not paying"
  paying         | "Paying"
  permit_holder  | "Permit holder"
  delivery       | "Delivery"
}

// The rule as it binds this driver. An exemption makes it free time for a permit holder, and means
// nothing to anyone else.
fn as_it_binds(rule: Rule, driver: Driver) -> Rule {
  if driver == :permit_holder and rule.is_exempt() { :free } else { rule.with_permits(:not_exempt) }
}

// Takes the rule as it binds the driver.
pub table may_use(driver: Driver, rule: Rule) -> Bool {
  _              | :free               => true
  _              | :time_limited(_, _) => true
  :paying        | :paid(_, _)         => true
  :permit_holder | :permit             => true
  :delivery      | :loading(_)         => true
  _              | _                   => false
}

// The first minute at which the vehicle may not be there, and the rule that binds its driver then.
// `minute` counts from the start of the week of arrival, so it can be past that week's end.
pub data Deadline { minute: Size, rule: Rule }

// A stay that's lawful for this long is lawful for ever, since the week repeats.
const horizon = minutes_per_week + longest_limit

// Returns when the driver has to be gone, or none if they never do. It's `arrival` itself if they
// may not park at all.
pub fn leave_by(week: Week, driver: Driver, arrival: Minute) -> Deadline? {
  claim every minute: Int {
    if arrival <= minute and is_before(minute, result) { is_lawful(week, driver, arrival, minute) }
  }

  claim if result is some(deadline) {
    deadline.minute >= arrival
      and deadline.rule == rule_for(week, driver, deadline.minute)
      and not is_lawful(week, driver, arrival, deadline.minute)
  }

  // The rule that the vehicle stands under, and the minute that it began to.
  var rule = as_it_binds(week.rules[arrival / minutes_per_slot], driver), since: Int = arrival
  for minute in arrival..arrival + horizon {
    invariant arrival <= since <= minute
    invariant every past in since..minute { rule_for(week, driver, past) == rule }
    invariant since == arrival or rule_for(week, driver, since - 1) != rule

    // The stay has been lawful so far, so the first offense that the loop finds is the earliest.
    invariant every past in arrival..minute { is_lawful(week, driver, arrival, past) }

    current = as_it_binds(week.rules[minute / minutes_per_slot % slots_per_week], driver)

    // Without these steps, a new search for the proof is slow, and may not find it.
    prove current == rule_for(week, driver, minute)
    prove rule == rule_for(week, driver, max(minute - 1, arrival))
    if current != rule { (rule, since) = (current, minute) }

    is_over_limit = rule.limit().minutes is some(limit) and minute - since >= limit

    // The code's clock agrees with the rule, since it started when this rule did, or on arrival.
    prove is_over_limit == has_used_up_limit(week, driver, arrival, minute)

    if is_over_limit or not may_use(driver, rule) { return Deadline { minute, rule } }
  }

  prove every minute: Int {
    if arrival <= minute { is_lawful(week, driver, arrival, minute) }
  } by {
    lawful_for_ever(week, driver, arrival, minute)
  }

  none
}

spec fn is_before(minute: Int, deadline: Deadline?) -> Bool {
  if deadline is some(due) { minute < due.minute } else { true }
}

spec fn rule_at(week: Week, minute: Int) -> Rule { week.rules[minute.floor_div(30).floor_mod(336)] }

// Whether a vehicle that has stood there since `arrival` may still be there during `minute`.
spec fn is_lawful(week: Week, driver: Driver, arrival: Int, minute: Int) -> Bool {
  is_welcome(driver, rule_for(week, driver, minute))
    and not has_used_up_limit(week, driver, arrival, minute)
}

// From here to `minutes_in`, these say again what `as_it_binds`, `may_use` and Limit's table do, so
// that a slip in one fails the proof. Don't merge them with the code.
spec fn rule_for(week: Week, driver: Driver, minute: Int) -> Rule {
  posted = rule_at(week, minute)
  if driver == :permit_holder and says_exempt(posted) { :free } else { without_exemption(posted) }
}

spec fn says_exempt(rule: Rule) -> Bool { rule is :paid(_, :exempt) | :time_limited(_, :exempt) }

spec fn without_exemption(rule: Rule) -> Rule {
  match rule {
    :paid(limit, _) => :paid(limit, :not_exempt)
    :time_limited(limit, _) => :time_limited(limit, :not_exempt)
    :free | :no_parking | :loading(_) | :permit => rule
  }
}

spec fn is_welcome(driver: Driver, rule: Rule) -> Bool {
  match rule {
    :free | :time_limited(_, _) => true
    :no_parking => false
    :loading(_) => driver == :delivery
    :permit => driver == :permit_holder
    :paid(_, _) => driver == :paying
  }
}

spec fn minutes_allowed(rule: Rule) -> Int? {
  match rule {
    :free | :no_parking | :permit => none
    :loading(limit) | :paid(limit, _) => minutes_in(limit)
    :time_limited(limit, _) => minutes_in(limit)
  }
}

spec fn minutes_in(limit: Limit) -> Int? {
  match limit {
    :unlimited => none
    :quarter_hour => 60 / 4
    :half_hour => 60 / 2
    :one_hour => 60
    :two_hours => 2 * 60
    :three_hours => 3 * 60
    :four_hours => 4 * 60
  }
}

spec fn has_used_up_limit(week: Week, driver: Driver, arrival: Int, minute: Int) -> Bool {
  rule = rule_for(week, driver, minute)
  minutes_allowed(rule) is some(limit)
    and arrival <= minute - limit
    and every past in minute - limit..minute { rule_for(week, driver, past) == rule }
}

proof fn lawful_for_ever(week: Week, driver: Driver, arrival: Int, minute: Int) {
  require arrival <= minute
  require every past in arrival..arrival + horizon { is_lawful(week, driver, arrival, past) }
  claim is_lawful(week, driver, arrival, minute)
  decreases minute - arrival

  if minute >= arrival + horizon {
    lawful_for_ever(week, driver, arrival, minute - minutes_per_week)
    prove every past in minute - horizon..=minute {
      rule_at(week, past) == rule_at(week, past + minutes_per_week)
    }
  }
}

// The harm, from the driver's side: one who obeys the time shown is never towed from a no-parking
// period, or ticketed in a period that's kept for someone else.
pub proof fn never_towed(week: Week, driver: Driver, arrival: Minute, minute: Int) {
  require arrival <= minute and is_before(minute, leave_by(week, driver, arrival))
  claim rule_at(week, minute) != :no_parking
  claim if rule_at(week, minute) is :permit { driver == :permit_holder }
  claim if rule_at(week, minute) is :loading(_) { driver == :delivery }
  claim if rule_at(week, minute) is :paid(_, permits) {
    driver == :paying or (driver == :permit_holder and permits == :exempt)
  }
}

// Nor does anyone outstay a posted limit, but for a permit holder where it says that they may.
pub proof fn never_overstays(week: Week, driver: Driver, arrival: Minute, first: Int, last: Int) {
  require arrival <= first <= last and is_before(last, leave_by(week, driver, arrival))
  require every minute in first..=last {
    without_exemption(rule_at(week, minute)) == without_exemption(rule_at(week, last))
      and not (driver == :permit_holder and says_exempt(rule_at(week, minute)))
  }

  claim if minutes_allowed(rule_at(week, last)) is some(limit) { last - first < limit }
}

// Giving exemptions, anywhere, changes no one else's deadline, and never hurries a permit holder.
pub proof fn exemptions_hurt_nobody(before: Week, after: Week, driver: Driver, arrival: Minute) {
  require every slot in 0..336 {
    before.rules[slot] == after.rules[slot]
      or before.rules[slot] == without_exemption(after.rules[slot])
  }

  claim if driver != :permit_holder {
    leave_by(after, driver, arrival) == leave_by(before, driver, arrival)
  }

  claim if leave_by(after, driver, arrival) is some(deadline) {
    not is_before(deadline.minute, leave_by(before, driver, arrival))
  }
}
