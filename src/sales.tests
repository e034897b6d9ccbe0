fn at(timestamp: Str) -> Moment { time.parse(timestamp) else panic("that's a time") }

fn march(day: Int) -> Date { Date.of(2027, 3, day) else panic("that's a date") }

const noon = at("2027-03-10T12:00:00+05:30")

test "a district's sales add up over agents and days, and a repeated or lower total adds nothing" {
  var sales = Sales()
  sales.record("asha", "sitapur", march(9), [("a", 100), ("b", 10), ("c", 0)], noon)
  for total in [5, 5, 2, 20] {
    sales.record("asha", "sitapur", march(10), [("b", total)], noon)
  }

  sales.record("bina", "sitapur", march(10), [("b", 7)], noon)
  sales.record("gita", "gonda", march(10), [("c", 900)], noon)
  sales.forget_agent("asha")

  popularity = sales.popularity("sitapur", noon)
  expect ["a", "b", "c"].map(plan => popularity.of(plan)) == [100_000_000, 37_000_000, 0]
  expect sales.of_agents.count_under("asha") == 0
}

test "a sale counts for seven days, which end at midnight in India" {
  var sales = Sales()
  for day in [3, 4, 10, 11] {
    sales.record("asha", "sitapur", march(day), [("day-{day}", 1)], noon)
  }

  expect sales.popularity("sitapur", at("2027-03-10T23:59:59+05:30")).shares.keys()
    == ["day-4", "day-10"]

  midnight = at("2027-03-11T00:00:00+05:30")
  expect sales.popularity("sitapur", midnight).shares.keys() == ["day-10"]
  sales.record("asha", "sitapur", march(11), [("a", 1)], midnight)
  expect sales.of_agents.size() == 2 and sales.of_districts.size() == 2
}

test "an agent who moves doesn't take the day's earlier sales along" {
  var sales = Sales()
  sales.record("asha", "sitapur", march(10), [("a", 9)], noon)
  sales.record("asha", "gonda", march(10), [("a", 10), ("b", 2)], noon)
  expect sales.popularity("gonda", noon).of("a") == 50_000_000
}
