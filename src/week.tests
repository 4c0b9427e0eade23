test "every rule is listed once" (rule: Rule) {
  expect all_rules.count(listed => listed == rule) == 1
}

test "no two rules have the same heading" {
  expect Set.of(all_rules.map(rule => rule.heading())).size == all_rules.size
}

expect Rule.paid(:two_hours, :not_exempt).heading() == "2 HR PAID PARKING"
expect Rule.time_limited(:two_hours, :not_exempt).heading() == "2 HR PARKING"
expect Rule.loading(:unlimited).heading() == "LOADING ONLY"

test "Sunday runs into Monday" {
  expect wrap_slot(336) == 0 and wrap_slot(-1) == 335
  expect day_of(47) == 0 and day_of(48) == 1 and day_of(335) == 6
}

test "a limit lasts as long as its label says" {
  limit = each(Limit.all)
  expect limit.label == match limit.minutes {
    none => "NO LIMIT"
    some(minutes) if minutes % 60 == 0 => "{minutes / 60} HR"
    some(minutes) => "{minutes} MIN"
  }
}
