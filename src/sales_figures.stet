// The sales in a report. What's malformed is left out and not refused, since a handset that writes
// one figure wrongly still has to hear of withdrawals.
import json { Json, RawJson }
import time { Date }
import ./names { PlanName }
import ./sales { DailyCount }

pub type SalesFigures { pub readonly by_day: Map<Date, Map<PlanName, DailyCount>> = Map() }

pub fn SalesFigures.new() -> SalesFigures { SalesFigures {} }

// Any JSON but null, where an object belongs. A key that's repeated is still refused, by name.
pub type Sent<T> =
  | object(Map<Text, T>)
  | list(List<RawJson>)
  | text(Text)
  | number(json.Number)
  | bool(Bool)

pub Sent<T: Json> is Json { tag = :untagged }

pub SalesFigures is StandIn {
  fn stand_in(self) -> Sent<Sent<RawJson>?>? {
    var days = Map<Text, Sent<RawJson>?>()
    for day, totals in @by_day {
      days["{day}"] =
        :object(Map.of(totals.keys(), plan => (Text(plan), json.encode_raw(totals[plan]))))
    }

    :object(days)
  }

  fn from_stand_in(take sent: Sent<Sent<RawJson>?>?) -> SalesFigures? {
    claim result is not none

    some(:object(days)) = sent else return SalesFigures {}
    var by_day = Map<Date, Map<PlanName, DailyCount>>()
    for name, totals in days {
      if Date.parse(name) is some(day) { by_day[day] = totals_in(totals) }
    }

    SalesFigures { by_day }
  }
}

fn totals_in(day: Sent<RawJson>?) -> Map<PlanName, DailyCount> {
  some(:object(sent)) = day else return Map()
  var totals = Map<PlanName, DailyCount>()
  for name, value in sent {
    if PlanName.of(name) is some(plan) and total_in(value) is some(total) { totals[plan] = total }
  }

  totals
}

// A number goes by its value, so 3.0 is whole.
fn total_in(value: RawJson) -> DailyCount? {
  number = json.Tree.number(try json.Number.read_json(value.text()))
  whole = number.root().decimal(Int.min_value(), Int.max_value(), places: 0) catch _ { return none }
  DailyCount.of(whole)
}
