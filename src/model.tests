// A slow, plain model of one district, written from README.md. It keeps every publication in one
// list, and knows nothing of versions.

// `days` stands for the terms that the part is for.
pub data Edition { days: Int, value: Int }

// Urgency is 0, 1 or 2, and an edition of none takes the part away.
data Event { plan: Text, part: Text, edition: Edition?, urgency: Int, at_ms: Int }

// By plan and part. A translation's part is its language.
pub type Held = Map<(Text, Text), Edition>

pub const plan_names: [Str] = ["a", "b", "c"]
const hour_ms = 3_600_000

pub data Model {
  now_ms: Int = 0,
  events: List<Event> = [],
  sales: Map<(Text, Text, Int), Int> = Map(),  // by agent, plan and day
}

pub fn parts_in(language: Str) -> List<Text> { ["terms", "price", "commission", language] }

// A scene begins at 14:30 in India.
pub fn Model.day(self) -> Int { (@now_ms + 29 * hour_ms / 2) / (24 * hour_ms) }

fn Model.history(self, plan: Str, part: Str) -> List<Event> {
  @events.filter(event => event.plan == plan and event.part == part)
}

pub fn Model.current(self, plan: Str, part: Str) -> Edition? {
  try @history(plan, part).last()?.edition
}

pub fn Model.set(edit self, plan: Str, part: Str, edition: Edition?, urgency: Int = 0) {
  @events.push(Event { plan, part, edition, urgency, at_ms: @now_ms })
}

fn Model.is_offered(self, plan: Str, language: Str) -> Bool {
  parts_in(language).all(part => @current(plan, part) is not none)
}

pub fn Model.can_sell(self, held: Held, plan: Str, language: Str) -> Bool {
  terms = held.get((plan, "terms")) else return false
  @is_offered(plan, language)
    and held.get((plan, "price"))?.days == terms.days
    and held.get((plan, language))?.days == terms.days
}

pub fn Model.is_outdated(self, held: Held, plan: Str, language: Str) -> Bool {
  price = held.get((plan, "price")) else return false
  not @is_offered(plan, language) or @current(plan, "price")?.value != price.value
}

fn Model.popularity(self, plan: Str) -> Int {
  var totals = Map.of(plan_names, name => (name, 0))
  for (_, sold, day), count in @sales {
    if day > @day() - 7 { totals[sold] += count }
  }

  best = totals.values().max() else panic("there are plans")
  if best == 0 { 0 } else { totals[plan] * 100 / best }
}

// Returns since when a part has been lacking, and how urgent it is.
fn Model.need(self, held: Held, plan: Str, part: Str) -> (Int, Int) {
  history = @history(plan, part)
  first = (history.find_last_where(event => event.edition is none) else -1) + 1
  since = match held.get((plan, part)) {
    some(edition) => history[
      (history.find_last_where(event => event.edition == edition) else panic("it was published"))
        + 1
    ].at_ms
    none => history[first].at_ms
  }

  first_of_current =
    (history.find_last_where(event => event.edition != @current(plan, part)) else -1) + 1
  var urgency = 0
  for at in first..history.size {
    if history[at].at_ms >= since or at >= first_of_current {
      urgency = max(urgency, history[at].urgency)
    }
  }

  (since, urgency)
}

// All that a handset has yet to be sent, in order, with a minus before each withdrawal.
pub fn Model.queue(self, held: Held, language: Str) -> List<Text> {
  var ranked = List<(Int, Int, Text)>()
  for plan in plan_names {
    if not @is_offered(plan, language) {
      if held.any(((name, _), _) => name == plan) {
        ranked.push((0, -@popularity(plan), "-{plan}"))
      }

      continue
    }

    lacking = parts_in(language).filter(part => held.get((plan, part)) != @current(plan, part))
    needs = lacking.map(part => @need(held, plan, part))
    since = needs.map(need => need.0).min() else continue
    urgency = needs.map(need => need.1).max() else continue
    waited = @now_ms
      - since
      + (if urgency == 1 { 72 * hour_ms } else { 0 })
      + 48 * hour_ms * @popularity(plan) / 100
    ranked.push((if urgency == 2 { 1 } else { 2 }, -waited, plan))
  }

  ranked.sorted().map(entry => entry.2)
}
