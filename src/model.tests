// A slow, plain model of one district, written from README.md. It keeps every publication in one
// list, and knows nothing of versions.

// `days` stands for the terms that the part is for.
pub data Edition { days: Int, value: Int }

// Urgency is 0, 1 or 2, and an edition of none takes the part away.
data Event { plan: Text, part: Text, edition: Edition?, urgency: Int, at_ms: Int }

// By plan and part. A translation's part is its language, and a plan has one at most.
pub type Held = Map<(Text, Text), Edition>

pub const plan_names: [Str] = ["a", "b", "c"]
pub const languages: [Str] = ["hi", "ur"]
const sold_by: [Str] = ["terms", "price", "hi", "ur"]  // every part but the commission
const hour_ms = 3_600_000

pub data Model {
  now_ms: Int = 0,
  events: List<Event> = [],
  sales: Map<(Text, Int), Int> = Map(),  // by plan and day
}

pub fn parts_in(language: Str) -> List<Text> { ["terms", "price", "commission", language] }

// A scene begins at 14:30 in India.
pub fn Model.day(self) -> Int { (@now_ms + 29 * hour_ms / 2) / (24 * hour_ms) }

fn Model.history(self, plan: Str, part: Str) -> List<Event> {
  @events.filter(event => event.plan == plan and event.part == part)
}

pub fn Model.current(self, plan: Str, part: Str) -> Edition? {
  try @history(plan, part).last()?.edition
}

pub fn Model.set(edit self, plan: Str, part: Str, edition: Edition?, urgency: Int = 0) {
  @events.push(Event { plan, part, edition, urgency, at_ms: @now_ms })
}

fn Model.is_offered(self, plan: Str, language: Str) -> Bool {
  parts_in(language).all(part => @current(plan, part) is not none)
}

// What's held of a part, unless it came from another district and this one never published it.
pub fn Model.known(self, held: Held, plan: Str, part: Str) -> Edition? {
  edition = try held.get((plan, part))
  if @history(plan, part).any(event => event.edition == edition) { edition } else { none }
}

// Each edition of `sold_by` that a plan has had since it was last off offer in this language.
fn Model.offered_editions(self, plan: Str, language: Str) -> List<(Text, Edition?)> {
  var past = Model { events: @events.filter(event => event.plan == plan) }
  var editions = List<(Text, Edition?)>()
  while past.is_offered(plan, language) {
    for part in sold_by { editions.push((part, past.current(plan, part))) }
    _ = past.events.pop()
  }

  editions
}

pub fn Model.can_sell(self, held: Held, plan: Str, language: Str) -> Bool {
  terms = held.get((plan, "terms")) else return false
  offered = @offered_editions(plan, language)
  ["terms", "price", language].all(part => {
    edition = held.get((plan, part))
    edition?.days == terms.days and offered.has((part, edition))
  })
}

fn has_three_parts(held: Held, plan: Str) -> Bool {
  sold_by.count(part => held.has((plan, part))) == 3
}

// `already_sold` is what `left_selling` returned for the agent's previous report.
fn Model.is_due_withdrawal(
  self,
  held: Held,
  already_sold: [Text],
  plan: Str,
  language: Str,
) -> Bool {
  if not @is_offered(plan, language) { return held.any(((name, _), _) => name == plan) }
  if has_three_parts(held, plan)
      and not @can_sell(held, plan, language)
      and not already_sold.has(plan) {
    return true
  }

  offered = @offered_editions(plan, language)
  sold_by.any(
    part => @known(held, plan, part) is some(edition) and not offered.has((part, edition))
  )
}

pub fn Model.left_selling(self, held: Held, already_sold: [Text], language: Str) -> List<Text> {
  plan_names.map(plan => Text(plan)).filter(plan => {
    has_three_parts(held, plan) and not @is_due_withdrawal(held, already_sold, plan, language)
  })
}

pub fn Model.price_on_offer(self, plan: Str, language: Str) -> Int? {
  if @is_offered(plan, language) { @current(plan, "price")?.value } else { none }
}

pub fn Model.is_outdated(self, held: Held, plan: Str, language: Str) -> Bool {
  if not held.has((plan, "price")) { return false }
  price = @known(held, plan, "price") else return true
  @price_on_offer(plan, language) != price.value
}

// For a plan whose offer is left out of the batch.
pub fn Model.is_due_warning(
  self,
  held: Held,
  already_sold: [Text],
  plan: Str,
  language: Str,
) -> Bool {
  @is_outdated(held, plan, language) and not @is_due_withdrawal(held, already_sold, plan, language)
}

pub fn Model.has_outdated_terms(self, held: Held, plan: Str, language: Str) -> Bool {
  terms = held.get((plan, "terms")) else return false
  not @is_offered(plan, language) or @current(plan, "terms") != terms
}

// As a head start, in milliseconds.
fn Model.popularity(self, plan: Str) -> Int {
  var totals = Map.of(plan_names, name => (name, 0))
  for (sold, day), count in @sales {
    if day > @day() - 7 { totals[sold] += count }
  }

  best = totals.values().max() else panic("there are plans")
  if best == 0 { 0 } else { 48 * hour_ms * totals[plan] / best }
}

// When this district replaced what's held of a part, if it has.
fn Model.replaced_ms(self, held: Held, plan: Str, part: Str) -> Int? {
  edition = try held.get((plan, part))
  history = @history(plan, part)
  last = try history.find_last_where(event => event.edition == edition)
  history.get(last + 1)?.at_ms
}

// Returns since when a part has been lacking, and how urgent it is.
fn Model.need(self, held: Held, plan: Str, part: Str, posted_ms: Int) -> (Int, Int) {
  history = @history(plan, part)
  first = (history.find_last_where(event => event.edition is none) else -1) + 1
  in_its_place = if languages.has(part) { languages } else { [part] }
  since = in_its_place.filter_map(each => @replaced_ms(held, plan, each)).first()
    else max(history[first].at_ms, posted_ms)

  first_of_current =
    (history.find_last_where(event => event.edition != @current(plan, part)) else -1) + 1
  var urgency = 0
  for at in first..history.size {
    if history[at].at_ms >= since or at >= first_of_current {
      urgency = max(urgency, history[at].urgency)
    }
  }

  (since, urgency)
}

// All that a handset has yet to be sent, in order, with a minus before each withdrawal.
pub fn Model.queue(
  self,
  take held: Held,
  already_sold: [Text],
  language: Str,
  posted_ms: Int,
) -> List<Text> {
  var ranked = List<(Int, Int, Text)>()
  for plan in plan_names {
    if @is_due_withdrawal(held, already_sold, plan, language) {
      ranked.push((0, -@popularity(plan), "-{plan}"))
      held.retain(((name, _), _) => name != plan)
    }

    if not @is_offered(plan, language) { continue }
    lacking = parts_in(language).filter(part => held.get((plan, part)) != @current(plan, part))
    needs = lacking.map(part => @need(held, plan, part, posted_ms))
    since = needs.map(need => need.0).min() else continue
    urgency = needs.map(need => need.1).max() else continue
    waited = @now_ms - since + (if urgency == 1 { 72 * hour_ms } else { 0 }) + @popularity(plan)
    ranked.push((if urgency == 2 { 1 } else { 2 }, -waited, plan))
  }

  ranked.sorted().map(entry => entry.2)
}
