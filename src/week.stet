// The week's grid: one curb rule for each half hour. The week repeats, so Sunday runs into Monday.

pub const days_per_week = 7
pub const slots_per_day = 48
pub const slots_per_week = days_per_week * slots_per_day
pub const minutes_per_slot = 30
pub const minutes_per_day = slots_per_day * minutes_per_slot
pub const minutes_per_week = slots_per_week * minutes_per_slot

pub type Day = Int where 0 <= it < days_per_week  // Monday is 0.

// A half hour of the week, and a minute of it. Both count from the start of Monday.
pub type Slot = Int where 0 <= it < slots_per_week
pub type Minute = Int where 0 <= it < minutes_per_week

pub const longest_limit = 240
pub type LimitMinutes = Int where 1 <= it <= longest_limit

// How long one vehicle may stay in a loading, a paid or a time-limited period.
pub table Limit | minutes: LimitMinutes? | label: Str {
  unlimited     | none                   | "NO LIMIT"
  quarter_hour  | 15                     | "15 MIN"
  half_hour     | 30                     | "30 MIN"
  one_hour      | 60                     | "1 HR"
  two_hours     | 120                    | "2 HR"
  three_hours   | 180                    | "3 HR"
  four_hours    | 240                    | "4 HR"
}

// Time-limited parking with no limit would just be free.
pub type SetLimit = Limit where it != :unlimited

// Exempt permit holders park as in free time.
pub type Permits = not_exempt | exempt

pub type Rule =
  | free
  | no_parking
  | loading(Limit)
  | permit
  | paid(Limit, Permits)
  | time_limited(SetLimit, Permits)

// Every rule. This order breaks ties in the search for few lines, and `rank` gives a sign's order.
pub const all_rules: List<Rule> = [Rule.no_parking]
  + Limit.all.map(limit => Rule.loading(limit))
  + [Rule.permit]
  + Limit.all.flat_map(limit => Permits.all.map(permits => Rule.paid(limit, permits)))
  + Limit.all
    .filter_map(limit => SetLimit.of(limit))
    .flat_map(limit => Permits.all.map(permits => Rule.time_limited(limit, permits)))
  + [Rule.free]

pub fn Rule.limit(self) -> Limit {
  match self {
    :loading(limit) | :paid(limit, _) => limit
    :time_limited(limit, _) => limit
    :free | :no_parking | :permit => :unlimited
  }
}

// It's none for a kind of rule that can't exempt permits.
pub fn Rule.permits(self) -> Permits? {
  match self {
    :paid(_, permits) | :time_limited(_, permits) => permits
    :free | :no_parking | :loading(_) | :permit => none
  }
}

pub fn Rule.is_exempt(self) -> Bool { @permits() == :exempt }

// A kind of rule that can't exempt permits stays as it is.
pub fn Rule.with_permits(self, permits: Permits) -> Rule {
  match self {
    :paid(limit, _) => :paid(limit, permits)
    :time_limited(limit, _) => :time_limited(limit, permits)
    :free | :no_parking | :loading(_) | :permit => self
  }
}

// A stricter rule has a lower rank. Within a kind, the shortest limit is the strictest, and then
// the rule without the exemption.
pub data Rank { kind: Int, limit_minutes: Int, is_exempt: Bool }

pub Rank is Ordered

pub fn Rule.rank(self) -> Rank {
  kind = match self {
    :no_parking => 0
    :loading(_) => 1
    :permit => 2
    :paid(_, _) => 3
    :time_limited(_, _) => 4
    :free => 5
  }

  limit_minutes = if @limit().minutes is some(minutes) { minutes } else { Int.max_value() }
  Rank { kind, limit_minutes, is_exempt: @is_exempt() }
}

// The rule's name on a sign, such as "2 HR PAID PARKING".
pub fn Rule.heading(self) -> Text {
  kind = match self {
    :free => "FREE PARKING"
    :no_parking => "NO PARKING"
    :loading(_) => "LOADING ONLY"
    :permit => "PERMIT ONLY"
    :paid(_, _) => "PAID PARKING"
    :time_limited(_, _) => "PARKING"
  }

  name = if @limit() == :unlimited { kind } else { "{@limit().label} {kind}" }
  if @is_exempt() { "{name}, PERMITS EXEMPT" } else { name }
}

pub data Week { rules: [Rule; slots_per_week] = [:free; slots_per_week] }

// Returns the slot that's this many half hours after the start of Monday, or before it.
pub fn wrap_slot(half_hours: Int) -> Slot { half_hours.floor_mod(slots_per_week) }

pub fn day_of(slot: Slot) -> Day { slot / slots_per_day }
