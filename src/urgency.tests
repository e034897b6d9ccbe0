fn hour(n: Int) -> Moment { Moment.epoch() + 1h * n }

test "an urgent edition counts for whoever missed it, and for nobody else" {
  urgency = each(Urgency.high, Urgency.critical)
  urgent = timeline_after(none, Notice { urgency, at: hour(1) }, false)
  replaced = timeline_after(urgent, Notice { urgency: :routine, at: hour(2) }, false)
  expect replaced.first_at == hour(1)
  expect replaced.urgency_since(hour(1)) == urgency
  expect replaced.urgency_since(hour(2)) == :routine
}

test "the same edition's urgency can be raised but not lowered" {
  (first, second) = (each(Urgency.all), each(Urgency.all))
  once = timeline_after(none, Notice { urgency: first, at: hour(1) }, false)
  twice = timeline_after(once, Notice { urgency: second, at: hour(2) }, true)
  expect Int(twice.urgency_since(hour(3))) == max(Int(first), Int(second))
}
