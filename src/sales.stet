// How well each plan has sold in a district over the last week.
import time { Date }
import server/store
import ./names { PlanName }

const days_counted = 7
const india_utc_offset = 330m

pub type DailyCount = Int where 0 <= it <= 1_000_000
pub type Percent = Int where 0 <= it <= 100

// The tables are by agent or district and day, and each row has a count for each plan.
pub type Sales {
  of_agents: store.Table<(Text, Date), Map<Text, Int>> = store.Table(),
  of_districts: store.Table<(Text, Date), Map<Text, Int>> = store.Table(),
}

pub Sales is store.Tables

pub fn Sales.new() -> Sales { Sales {} }

data Week { first: Date, last: Date }

fn week_until(now: Moment) -> Week {
  Week {
    first: time.date(now + india_utc_offset - 24h * (days_counted - 1)),
    last: time.date(now + india_utc_offset),
  }
}

// `totals` is what the agent has sold so far on that day, so only a rise is news, and a repeat adds
// nothing. A day outside the week is ignored and not refused, since a handset with a wrong clock
// still has to hear of withdrawals.
pub fn Sales.record(
  edit self,
  agent: Str,
  district: Str,
  day: Date,
  totals: [(PlanName, DailyCount)],
  now: Moment,
) {
  week = week_until(now)
  if day < week.first or day > week.last { return }

  var of_agent = @of_agents.get((agent, day)) else Map()
  rises = totals.filter(((plan, total)) => total > (of_agent.get(plan) else 0))
  if rises.is_empty() { return }

  var of_district = @of_districts.get((district, day)) else Map()
  for (plan, total) in rises {
    of_district.get_or_insert(plan, 0) += total - (of_agent.get(plan) else 0)
    of_agent[plan] = total
  }

  @of_agents.put((agent, day), of_agent)
  @of_districts.put((district, day), of_district)
  remove_days_before(edit @of_agents, agent, week.first)
  remove_days_before(edit @of_districts, district, week.first)
}

fn remove_days_before(
  edit days: store.Table<(Text, Date), Map<Text, Int>>,
  owner: Str,
  first: Date,
) {
  for key in days.all().under(owner).before((owner, first)).keys() { days.remove(key) }
}

// Their sales go on counting for the district.
pub fn Sales.forget_agent(edit self, agent: Str) { _ = @of_agents.remove_range(:under(agent)) }

// Each plan's sales as a percentage of the best seller's. A plan that hasn't sold is left out.
pub type Popularity { percents: Map<Text, Percent> }

pub fn Popularity.of(self, plan: Str) -> Percent { @percents.get(plan) else 0 }

pub fn Sales.popularity(self, district: Str, now: Moment) -> Popularity {
  week = week_until(now)
  var totals = Map<Text, Int>()
  for row in @of_districts.all()
      .under(district)
      .from((district, week.first))
      .through((district, week.last)) {
    for plan, count in row.value() { totals.get_or_insert(plan, 0) += count }
  }

  var percents = Map<Text, Percent>()
  if totals.values().max() is some(best) {
    for plan, total in totals { percents[plan] = total * 100 / best }
  }

  Popularity { percents }
}
