// How well each plan has sold in a district over the last week.
import time { Date }
import server/store
import ./names { PlanName }

const days_counted = 7
const india_utc_offset = 330m

pub type DailyCount = Int where 0 <= it <= 1_000_000

// A part of the best seller's sales. It's fine enough to tell plans apart by a single sale.
pub const whole_share = 100_000_000
pub type Share = Int where 0 <= it <= whole_share

// It's by agent or district, and day. Each row has a count for each plan.
type DailyTotals = store.Table<(Text, Date), Map<Text, Int>>

pub type Sales { of_agents: DailyTotals = store.Table(), of_districts: DailyTotals = store.Table() }

pub Sales is store.Tables

pub fn Sales.new() -> Sales { Sales {} }

pub fn day_of(moment: Moment) -> Date { time.date(moment + india_utc_offset) }

pub data Week { first: Date, last: Date }

pub fn week_until(now: Moment) -> Week {
  Week { first: day_of(now - 24h * (days_counted - 1)), last: day_of(now) }
}

spec fn sold(totals: DailyTotals, owner: Str, day: Date, plan: Str) -> Int {
  totals.row((owner, day))?.get(plan) else 0
}

// Whether the only news since `before` is that this agent's totals rose, and this district's by the
// same amounts. Days before `first` may have been dropped.
pub spec fn Sales.adds_rises_to(
  self,
  before: Sales,
  agent: Str,
  district: Str,
  first: Date,
) -> Bool {
  changes_only(@of_agents, before.of_agents, agent, first)
    and changes_only(@of_districts, before.of_districts, district, first)
    and every day: Date {
      every plan: Text {
        rise = sold(@of_agents, agent, day, plan) - sold(before.of_agents, agent, day, plan)
        added =
          sold(@of_districts, district, day, plan) - sold(before.of_districts, district, day, plan)
        day < first or (rise >= 0 and added == rise)
      }
    }
}

spec fn changes_only(totals: DailyTotals, before: DailyTotals, owner: Str, first: Date) -> Bool {
  totals.has_same_origin(before) and every key: (Text, Date) {
    identical(totals.row(key), before.row(key))
      or (key.0 == owner and (key.1 < first) == (totals.row(key) is none))
  }
}

// `totals` is what the agent has sold so far on that day, so only a rise is news, and a repeat adds
// nothing. A day outside the week is ignored and not refused, since a handset with a wrong clock
// still has to hear of withdrawals.
pub fn Sales.record(
  edit self,
  agent: Str,
  district: Str,
  day: Date,
  totals: [(PlanName, DailyCount)],
  now: Moment,
) {
  proved require totals.all_distinct(((plan, _)) => plan)
  spec counted = week_until(now)
  claim @adds_rises_to(old self, agent, district, counted.first)

  // The agent's total becomes the highest that they've reported, so no sale is lost either.
  claim if counted.first <= day <= counted.last {
    every (plan, total) in totals {
      sold(@of_agents, agent, day, plan) == max(total, sold(old @of_agents, agent, day, plan))
    }
  }

  claim every key: (Date, Text) {
    key.0 < counted.first
      or (key.0 == day and totals.any(((plan, _)) => plan == key.1))
      or sold(@of_agents, agent, key.0, key.1) == sold(old @of_agents, agent, key.0, key.1)
  }

  // A repeat changes nothing at all.
  claim if every (plan, total) in totals { total <= sold(old @of_agents, agent, day, plan) } {
    identical(self, old self)
  }

  week = week_until(now)
  if day < week.first or day > week.last { return }

  var of_agent = @of_agents.get((agent, day)) else Map()
  rises = totals.filter(((plan, total)) => total > (of_agent.get(plan) else 0))
  if rises.is_empty() { return }

  var of_district = @of_districts.get((district, day)) else Map()
  for at, (plan, total) in rises {
    invariant every each: Text {
      (of_district.get(each) else 0) - sold(@of_districts, district, day, each)
        == (of_agent.get(each) else 0) - sold(@of_agents, agent, day, each)
    }

    invariant every i in 0..at { of_agent.get(rises[i].0) == rises[i].1 }
    invariant every each: Text {
      (of_agent.get(each) else 0) == sold(@of_agents, agent, day, each)
        or any i in 0..at { rises[i].0 == each }
    }

    of_district.get_or_insert(plan, 0) += total - (of_agent.get(plan) else 0)
    of_agent[plan] = total
  }

  @of_agents.put((agent, day), of_agent)
  @of_districts.put((district, day), of_district)
  remove_days_before(edit @of_agents, agent, week.first)
  remove_days_before(edit @of_districts, district, week.first)
}

fn remove_days_before(edit totals: DailyTotals, owner: Str, first: Date) {
  claim totals.has_same_origin(old totals)
  claim every key: (Text, Date) {
    identical(totals.row(key), (old totals).row(key))
      or (key.0 == owner and key.1 < first and totals.row(key) is none)
  }

  for (_, day) in totals.all().under(owner).keys() {
    if day < first { totals.remove((owner, day)) }
  }
}

// For `State.rules`. An agent's totals are what tells a repeat from a new sale, so they have to
// last for as long as that agent could repeat them.
pub fn Sales.keeps_agents_totals(
  self,
  before: Sales,
  now: Moment,
  is_enrolled: fn(Str) -> Bool,
) -> Bool {
  first = week_until(now).first
  @of_agents.all_changes(before.of_agents, ((agent, day), earlier, later) => {
    kept = earlier else return true
    day < first
      or not is_enrolled(agent)
      or kept.all((plan, total) => count_in(later, plan) >= total)
  })
}

// For `State.rules`. A district's count moves only with the totals of the agent who reports there.
pub fn Sales.counts_only_rises(
  self,
  before: Sales,
  now: Moment,
  agent: Str,
  posted_in: Str?,
) -> Bool {
  first = week_until(now).first
  @of_districts.all_changes(before.of_districts, ((district, day), earlier, later) => {
    counts = later else return day < first
    (totals, earlier_totals) = (@of_agents.get((agent, day)), before.of_agents.get((agent, day)))
    posted_in == district and counts.all((plan, count) => {
      i128(count) - count_in(earlier, plan)
        == i128(count_in(totals, plan)) - count_in(earlier_totals, plan)
    })
  })
}

fn count_in(row: Map<Text, Int>?, plan: Str) -> Int { row?.get(plan) else 0 }

// Their sales go on counting for the district.
pub fn Sales.forget_agent(edit self, agent: Str) { _ = @of_agents.remove_range(:under(agent)) }

// Each plan's sales as a share of the best seller's. A plan that hasn't sold is left out.
pub type Popularity { shares: Map<Text, Share> }

pub fn Popularity.of(self, plan: Str) -> Share { @shares.get(plan) else 0 }

pub fn Sales.popularity(self, district: Str, now: Moment) -> Popularity {
  week = week_until(now)
  var totals = Map<Text, Int>()
  for row in @of_districts.all()
      .under(district)
      .from((district, week.first))
      .through((district, week.last)) {
    for plan, count in row.value() { totals.get_or_insert(plan, 0) += count }
  }

  var shares = Map<Text, Share>()
  if totals.values().max() is some(best) {
    for plan, total in totals { shares[plan] = Int(i128(total) * whole_share / best) }
  }

  Popularity { shares }
}
