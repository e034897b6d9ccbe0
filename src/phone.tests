// A handset for tests, which follows README.md and uses none of the server's code.
import json { Json }
import server/scenarios { Reply, TestClient }
import ./scene { agent_form, hire, the_admin, with_token }

pub const plenty = 1_000_000
const parts: [Str] = ["terms", "price_paise", "commission_paise", "translation"]

pub type Stored = Map<Text, List<Text?>>
pub type Listed = Map<Text, List<Text?>?>
pub type Totals = Map<Text, Map<Text, Int>>  // by day and plan

// A field that's none is left out.
pub data Report is Json {
  number: Int,
  since: Int? = none,
  more: Bool? = none,
  warnings: Bool? = none,
  max_bytes: Int,
  holds: Listed? = none,
  sales: Totals? = none,
}

// The last report that a handset saw answered, and all that it held then.
pub data Answered { number: Int, holds: Stored }

pub data Phone {
  id: Text,
  client: TestClient,
  number: Int = 0,
  holds: Stored = Map(),
  sales: Totals = Map(),
  answered: Answered? = none,
  warned_of: Set<Text> = Set(),
}

// What a report lists, to get from one list of holdings to another.
pub fn differences(earlier: Stored, later: Stored) -> Listed {
  var listed: Listed = Map()
  for plan, _ in earlier {
    if not later.has(plan) { listed[plan] = none }
  }

  for plan, versions in later {
    if earlier.get(plan) != versions { listed[plan] = versions }
  }

  listed
}

pub fn phone_of(name: Str, district: Str = "sitapur", language: Str = "hi") -> Phone {
  agent = hire(name, agent_form(name, district, language))
  Phone { id: agent.id, client: agent.client }
}

// The handset keeps what it has stored, and numbers its reports afresh.
pub fn Phone.replace_token(edit self) {
  @client = with_token("new-token", the_admin().post("/people/{@id}/token", "").text_at("token"))
  @number = 0
  @answered = none
}

// A scene begins on 2027-03-01.
pub fn Phone.sell(edit self, plan: Str, count: Int, day: Str = "2027-03-01") {
  @sales.get_or_insert(day, Map()).get_or_insert(plan, 0) += count
}

// A report is full unless it's asked to be short, and has an earlier one to name.
pub fn Phone.next_report(
  edit self,
  max_bytes: Int,
  is_short: Bool = false,
  warnings: Bool? = none,
) -> Report {
  @number += 1
  base = if is_short { @answered } else { none }
  holds = differences(base?.holds else Map(), @holds)
  Report { number: @number, since: base?.number, warnings, max_bytes, holds, sales: @sales }
}

pub fn Phone.send(self, report: Report) -> Reply { @client.post("/sync", json.encode(report)) }

// Adds a field that no Report could have. `value` goes in as it's written, so it needn't be JSON.
pub fn Phone.send_with(self, report: Report, field: Str, value: Str) -> Reply {
  @client.post("/sync", json.encode(report).trim_suffix("}") + ",{json.quote(field)}:{value}}")
}

// Sends a report, and stores nothing of the reply's body.
pub fn Phone.report(
  edit self,
  max_bytes: Int = 0,
  is_short: Bool = false,
  warnings: Bool? = none,
) -> Reply {
  report = @next_report(max_bytes, is_short, warnings)
  reply = @send(report)
  expect reply.status() == 200 and reply.body.size <= max_bytes
  @answered = Answered { number: @number, holds: @holds }
  reply
}

pub fn withdrawals_due(reply: Reply) -> Int {
  if not reply.header_text.contains("withdrawals-due") { return 0 }
  due = reply.header("withdrawals-due").to_int() else panic("it's a number")
  expect due > 0  // With none, the header is left out.
  due
}

// The three headers that describe a batch, each of which may be missing.
pub fn counts(reply: Reply) -> List<Text?> {
  ["changes-left", "next-bytes", "withdrawals-due"].map(
    name => if reply.header_text.contains(name) { some(reply.header(name)) } else { none }
  )
}

pub fn warning_of(plan: Str) -> Text { `{"check_price":"` + plan + `"}` + "\n" }

// Returns the plans in the order that they came, with a minus before each that's withdrawn.
pub fn Phone.store(edit self, batch: Str) -> Text {
  var plans = List<Text>()
  for line in batch.lines() {
    change = json.parse(line)
    if change.at("withdraw").opt_text() is some(plan) {
      _ = @holds.swap_remove(plan)
      plans.push("-{plan}")
      continue
    }

    plan = change.at("plan").text()
    edit versions = @holds.get_or_insert(plan, [none, none, none, none])
    for at, part in parts {
      if change.at(part).item(0).as_text() is some(version) { versions[at] = version }
    }

    plans.push(plan)
  }

  plans.join(" ")
}

// Sends a report, and stores what arrives before the signal drops, which is at most `lines_heard`.
// Returns its withdrawals and offers as `store` does, and updates the warnings that the agent sees.
pub fn Phone.listen(
  edit self,
  max_bytes: Int,
  asks: Bool = true,
  lines_heard: Int = plenty,
) -> Text {
  reply = @report(max_bytes, warnings: asks)
  var changes = "", warnings = Set<Text>()
  for line in reply.body.lines().first_items(lines_heard) {
    match json.parse(line).at("check_price").opt_text() {
      some(plan) => warnings.add(plan)
      none => changes.add("{line}\n")
    }
  }

  stored = @store(changes)
  is_whole = lines_heard >= reply.body.lines().size
  if asks and is_whole and max_bytes - reply.body.size >= 59 { @warned_of.clear() }
  for change in stored.words() { _ = @warned_of.swap_remove(change.trim_prefix("-")) }
  @warned_of.add_all(warnings)
  stored
}

pub fn Phone.sync(edit self, max_bytes: Int = plenty) -> Text {
  reply = @report(max_bytes)
  @store(reply.body)
}
