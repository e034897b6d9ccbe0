import time
import ./sales { DailyCount, Sales }

fn candidate(plan: Str, urgency: Urgency, waited: Duration, popularity: Share = 0) -> Candidate {
  need = Need { urgency, waiting_since: Moment.epoch() + 10_000h - waited }
  Candidate { line: Line { plan, text: "" }, need, popularity }
}

fn order(candidates: [Candidate]) -> Text {
  most_useful_first(candidates).map(it => it.line.plan).join(" ")
}

test "high urgency is worth three days of waiting" {
  high = candidate("high", :high, 0s)
  expect order([candidate("old", :routine, 72h - 1ms), high]) == "high old"
  expect order([high, candidate("old", :routine, 72h + 1ms)]) == "old high"
}

test "the best seller gets two days' head start, and other plans their share of that" {
  (popularity, head_start) = each((whole_share, 48h), (whole_share / 4, 12h))
  seller = candidate("seller", :routine, 0s, popularity)
  expect order([candidate("old", :routine, head_start - 1ms), seller]) == "seller old"
  expect order([seller, candidate("old", :routine, head_start + 1ms)]) == "old seller"
}

test "critical changes pass everything, and queue among themselves" {
  expect order([
    candidate("a", :high, 9_000h),
    candidate("b", :critical, 0s),
    candidate("c", :critical, 1s),
  ]) == "c b a"
}

test "ties keep their order" {
  expect order([candidate("b", :routine, 72h), candidate("a", :high, 0s)]) == "b a"
  expect order([]) == ""
}

type Agents = Int where 0 <= it <= 100

test "one more sale puts a plan ahead, whatever else sells" (
  sold: u16,
  best: DailyCount,
  agents: Agents,
) {
  (now, today) = (Moment.epoch(), time.date(Moment.epoch()))
  var week = Sales()
  week.record("asha", "sitapur", today, [("fewer", sold), ("more", Int(sold) + 1)], now)
  for agent in 0..agents {
    week.record("{agent}", "sitapur", today, [("best", best)], now)
  }

  popularity = week.popularity("sitapur", now)
  expect order(["fewer", "more"].map(plan => candidate(plan, :routine, 0s, popularity.of(plan))))
    == "more fewer"
}
