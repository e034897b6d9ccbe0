// Sends generated reports to the real server, and compares its answers with a plain model that
// keeps every accepted report. A twin agent sends the full report that each one stands for.
import server/scenarios { Reply, TestClient, kill, start, wait }
import ./drawn { Of2, Of4 }
import ./phone { Listed, Phone, Report, Stored, counts, differences, phone_of, plenty }
import ./scene { manager_of, plan_form, supervisor_of, with_server }

with scenarios

type Listing = unlisted | dropped | whole | without_price

// A report's number is `ahead` of the one below the last, and it names the one that's `back` + 1
// below its own.
data Draft {
  ahead: Of4,
  back: Of4?,
  is_piece: Bool,
  a: Listing,
  b: Listing,
  has_room: Bool,
  warnings: Bool?,
}

type Step = report(Draft) | reports(Draft, Draft) | replace_token | restart

data Accepted { number: Int, since: Int?, holds: Stored }

data World {
  supervisor: TestClient,
  asha: Phone,
  twin: Phone,
  published: Stored,
  accepted: List<Accepted> = [],
}

// Plan b has been withdrawn since its versions were read.
fn new_world() -> World {
  manager = manager_of("sitapur")
  for plan in ["a", "b"] {
    _ = manager.put("/districts/sitapur/plans/{plan}", plan_form(19_900))
  }

  var reader = phone_of("reader")
  expect reader.sync() == "a b"
  _ = manager.delete("/districts/sitapur/plans/b")
  (asha, twin) = (phone_of("asha"), phone_of("twin"))
  World { supervisor: supervisor_of("sitapur"), asha, twin, published: reader.holds }
}

fn World.base(self, since: Int) -> Stored? {
  last = try @accepted.last()
  if since != last.number and since != last.since { return none }
  all_holdings = @accepted.filter(it => it.number == since).map(it => it.holds)
  if all_holdings.all(holds => holds == all_holdings[0]) { all_holdings[0] } else { none }
}

// Returns what the report stands for, or the error that it gets.
fn World.verdict(self, report: Report) -> (Stored, Text?) {
  listed = report.holds else panic("every drawn report has a list")
  is_malformed = match report.since {
    some(since) => since < 0
    none => listed.any((_, versions) => versions is none)
  }

  if is_malformed { return (Map(), "bad_request") }
  if @accepted.any(it => it.number > report.number) { return (Map(), "late_report") }

  var holds: Stored = Map()
  if report.since is some(since) {
    holds = @base(since) else return (Map(), "full_report_needed")
  }

  holds.retain((plan, _) => not listed.has(plan))
  for plan, entry in listed {
    if entry is some(versions) { holds[plan] = versions }
  }

  (holds, none)
}

fn World.written(self, draft: Draft) -> Report {
  var holds: Listed = Map()
  for (plan, listing) in [("a", draft.a), ("b", draft.b)] {
    versions = @published[plan]
    match listing {
      :unlisted => {}
      :dropped => holds[plan] = none
      :whole => holds[plan] = versions
      :without_price => holds[plan] = some([versions[0], none, versions[2], versions[3]])
    }
  }

  number = (@accepted.last()?.number else 3) - 1 + draft.ahead
  Report {
    number: max(number, 0),
    since: draft.back.map(back => number - 1 - back),
    more: draft.is_piece,
    warnings: draft.warnings,
    max_bytes: if draft.has_room { plenty } else { 0 },
    holds,
  }
}

fn batch_of(reply: Reply) -> List<Text?> { [some(copy reply.body)] + counts(reply) }

// The twin is `items.2`, after the reader and Asha.
fn World.shown(self, at: Int, fields: [Str]) -> List<Text> {
  agents = @supervisor.get("/districts/sitapur/agents")
  fields.map(field => agents.json_at("items.{at}.{field}"))
}

fn World.send(edit self, draft: Draft) {
  wait(1s)
  report = @written(draft)
  (holds, refusal) = @verdict(report)
  reported_at = @shown(1, ["reported_at"])
  reply = @asha.send(report)
  if refusal is some(code) {
    expect reply.text_at("error") == code
  } else {
    @accepted.push(Accepted { number: report.number, since: report.since, holds })
    if draft.is_piece {
      expect reply.status() == 202 and batch_of(reply) == [some(""), none, none, none]
    } else {
      @twin.holds = holds
      expect reply.status() == 200
        and batch_of(reply) == batch_of(@twin.report(report.max_bytes, warnings: draft.warnings))
    }
  }

  expect (@shown(1, ["reported_at"]) != reported_at) == (reply.status() == 200)
  fields = ["can_sell", "outdated_prices", "outdated_terms"]
  expect @shown(1, fields) == @shown(2, fields)
}

type Steps = List<Step> where it.size <= 30

test "a short report is its full report, or else is refused and changes nothing" (steps: Steps) {
  set_time_limit(120s)
  with_server(() => {
    var world = new_world()
    for step in steps {
      match step {
        :report(draft) => world.send(draft)
        :reports(first, second) => {
          // These start a trail and go on with it, which drawn numbers would seldom do.
          world.send(Draft { ..first, ahead: 2, back: none, a: :whole, b: :unlisted })
          world.send(Draft { ..first, ahead: 2, back: 0 })
          world.send(second)
        }
        :replace_token => {
          world.asha.replace_token()
          world.twin.replace_token()
          world.accepted.clear()
        }
        :restart => {
          kill()
          start([])
        }
      }
    }
  })
}
