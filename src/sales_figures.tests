// Reports whose sales are malformed, in part or as a whole.
import json
import server/scenarios { Reply }
import ./drawn { Of3, Of8 }
import ./phone { Phone, counts, phone_of, plenty, withdrawals_due }
import ./scene { manager_of, plan_form, with_server }
import ./sitapur { Scene, after_report_1 }

with scenarios

const r99_withdrawn = `{"withdraw":"r99"}` + "\n"

// Its next full report. `sales` is that field's JSON, with TODAY for the scene's date.
fn Phone.report_sales(edit self, sales: Str, max_bytes: Int = 500, more: Bool = false) -> Reply {
  report = phone.Report { ..@next_report(max_bytes), more, sales: none }
  @send_with(report, "sales", sales.replace("TODAY", "2027-03-01"))
}

fn total_of_r199(total: Str) -> Text { `{"TODAY":{"r199":` + total + "}}" }

test "a malformed sales figure doesn't keep a handset from its withdrawals" {
  after_report_1(scene => {
    scene.withdraw("r99")
    for sales in ["-1", "1000001", "1.5", `"3"`, "null"].map(total => total_of_r199(total)) + [
      `{"TODAY":{"R199":3}}`,
      `{"2027-02-30":{"r199":3}}`,
      `{"२०२७-०१-०७":{"r199":3}}`,
      `{"TODAY":null}`,
      "null",
      "[]",
    ] {
      reply = scene.asha.report_sales(sales)
      expect reply.status() == 200 and reply.body == r99_withdrawn and withdrawals_due(reply) == 1
    }
  })
}

test "the totals beside a malformed sales figure count" {
  after_report_1(scene => {
    sales = `{"TODAY":{"r99":2,"r199":1000001},"2027-02-30":{"r199":9}}`
    expect scene.asha.report_sales(sales).status() == 200
    for plan in ["r99", "r199"] { scene.withdraw(plan) }
    expect scene.asha.report(20).body == r99_withdrawn
  })
}

test "a sales figure is whole by its value, however it's written" {
  for (written, total) in [
    (" 3 ", some(3)),
    ("3.0", some(3)),
    ("1e6", some(1_000_000)),
    ("30e-1", some(3)),
    ("-0", some(0)),
    ("1e-1", none),
    ("1e400", none),
    (`"1.0000000000000000"`, none),
  ] {
    expect total_in(json.decode<RawJson>(written)) == total
  }
}

test "a piece may have a malformed sales figure, but no total" {
  after_report_1(scene => {
    expect scene.asha.report_sales(total_of_r199("-1"), more: true).status() == 202
    expect scene.asha.report_sales(total_of_r199("0"), more: true).status() == 400
  })
}

test "sales figures that aren't JSON, repeat a key or are too large still refuse their report" {
  after_report_1(scene => {
    for sales in [
      total_of_r199("NaN"),
      total_of_r199("01"),
      total_of_r199(`{"a":1,"a":1}`),
      `{"TODAY":{"r199":1,"r199":1}}`,
      `{"TODAY":{"r199":1,"\u0072199":-1}}`,
      `{"TODAY":{"R199":1,"R199":1}}`,
      `{"TODAY":{},"TODAY":null}`,
      `{"never":{},"never":{}}`,
      `null,"sales":null`,
    ] {
      expect scene.asha.report_sales(sales).status() == 400
    }

    twice = scene.asha.report_sales(`{"TODAY":{"r199":1,"r199":1}}`)
    expect twice.text_at("field") == "sales.2027-03-01.r199"
    expect scene.asha.report_sales(json.quote("x".repeat(1 << 20))).status() == 413
  })
}

type Count = Int where 0 <= it <= 1_000_000

// A malformed name nearly passes for a good one, or is any text with a mark that no good one has.
type Name = good(Of3) | near_miss(Of8) | marked(Text)

type Total =
  | good(Count)
  | good_with_point(Count)
  | below_zero(Count)
  | too_large(Count)
  | fraction(Count)
  | quoted(Count)
  | no_number(json.Sample)

type Day = totals(Map<Name, Total>) | no_object(json.Sample)
type Figures = days(Map<Name, Day>) | no_object(json.Sample)

const days: [Str] = ["2027-02-27", "2027-02-28", "2027-03-01"]
const plans: [Str] = ["a", "b", "c"]

const near_days: [Str] = [
  "", "2027-02-29", "2027-3-1", "20270301", "2027-03-01T09:00:00Z", " 2027-03-01", "२०२७-०३-०१",
  "a",
]

const near_plans: [Str] = [
  "", "A", "B", "c ", "a_", "b\n", "ब", "ccccccccccccccccccccccccccccccccccccccccc",
]

// Each `written` returns JSON, or with `is_cleaned`, none for what's malformed.
fn Name.written(self, good: [Str], near: [Str], is_cleaned: Bool) -> Text? {
  match self {
    :good(at) => json.quote(good[at])
    _ if is_cleaned => none
    :near_miss(at) => json.quote(near[at])
    :marked(text) => json.quote("{text}!")
  }
}

fn Total.written(self, is_cleaned: Bool) -> Text? {
  match self {
    :good(count) => "{count}"
    :good_with_point(count) => if is_cleaned { "{count}" } else { "{count}.0" }
    _ if is_cleaned => none
    :below_zero(count) => "{-1 - count}"
    :too_large(count) => "{1_000_001 + count}" + "0".repeat(count % 30)
    :fraction(count) => "{count}.{"0".repeat(count % 30)}1"
    :quoted(count) => json.quote("{count}.{"0".repeat(count % 30)}".trim_suffix("."))
    :no_number(sample) => if sample.tree() is :number(_) { "null" } else { sample.tree().json() }
  }
}

fn no_object(sample: json.Sample) -> Text {
  tree = sample.tree()
  if tree is :object(_) { "[{tree.json()}]" } else { tree.json() }
}

fn object_of(members: [Text]) -> Text { "\{{members.join(",")}\}" }

fn Day.written(self, is_cleaned: Bool) -> Text? {
  match self {
    :totals(totals) => object_of(totals.filter_map((plan, total) => {
      some("{try plan.written(plans, near_plans, is_cleaned)}:{try total.written(is_cleaned)}")
    }))
    :no_object(sample) => if is_cleaned { none } else { no_object(sample) }
  }
}

fn Figures.written(self, is_cleaned: Bool) -> Text {
  match self {
    :days(drawn) => object_of(drawn.filter_map((day, totals) => {
      some("{try day.written(days, near_days, is_cleaned)}:{try totals.written(is_cleaned)}")
    }))
    :no_object(sample) => if is_cleaned { "\{\}" } else { no_object(sample) }
  }
}

// All that's sent to an agent who reports these sales, and to a colleague who reports after her.
// Plan z has been withdrawn, and the colleague's offers go in the order of what has sold.
fn replies_in(district: Str, reports: [(Text, Bool)]) -> List<(Int, Text, List<Text?>)> {
  (manager, catalog) = (manager_of(district), "/districts/{district}/plans")
  for plan in plans + ["z"] { _ = manager.put("{catalog}/{plan}", plan_form(19_900)) }
  var seller = phone_of("seller", district), colleague = phone_of("colleague", district)
  expect seller.sync() == "a b c z"
  _ = manager.delete("{catalog}/z")

  var replies = List<Reply>()
  for (sales, is_piece) in reports {
    replies.push(seller.report_sales(sales, more: is_piece))
    replies.push(colleague.report(plenty))
  }

  replies.map(reply => (reply.status(), copy reply.body, counts(reply)))
}

type Reports = List<(Figures, Bool)> where it.size <= 8

test "a malformed sales figure changes nobody's reply" (reports: Reports) {
  set_time_limit(120s)
  with_server(() => {
    as_drawn = reports.map(((figures, is_piece)) => (figures.written(false), is_piece))
    cleaned = reports.map(((figures, is_piece)) => (figures.written(true), is_piece))
    expect replies_in("sitapur", as_drawn) == replies_in("gonda", cleaned)
  })
}
