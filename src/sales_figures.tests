// Asha's full report 1 holds all of r99 and r199, and her next ones have malformed sales.
import json
import server/scenarios { Reply }
import ./phone { withdrawals_due }
import ./two_plans { Scene, after_report_1 }

with scenarios

const r99_withdrawn = `{"withdraw":"r99"}` + "\n"

// Her next full report. `sales` is that field's JSON, with TODAY for the scene's date.
fn Scene.report_sales(edit self, sales: Str, max_bytes: Int = 500, more: Bool = false) -> Reply {
  @asha.number += 1
  others = json.object()
    .put("number", @asha.number)
    .put("more", more)
    .put("max_bytes", max_bytes)
    .put("holds", @asha.holds)
    .finish()
  field = `"sales":` + sales.replace("TODAY", "2027-03-01")
  @asha.client.post("/sync", others.trim_suffix("}") + ",{field}}")
}

fn total_of_r199(total: Str) -> Text { `{"TODAY":{"r199":` + total + "}}" }

test "a malformed sales figure doesn't keep a handset from its withdrawals" {
  after_report_1(scene => {
    scene.withdraw("r99")
    for sales in ["-1", "1000001", "1.5", `"3"`, "null"].map(total => total_of_r199(total)) + [
      `{"TODAY":{"R199":3}}`,
      `{"2027-02-30":{"r199":3}}`,
      `{"२०२७-०१-०७":{"r199":3}}`,
      `{"TODAY":null}`,
      "null",
      "[]",
    ] {
      reply = scene.report_sales(sales)
      expect reply.status() == 200 and reply.body == r99_withdrawn and withdrawals_due(reply) == 1
    }
  })
}

test "the totals beside a malformed sales figure count" {
  after_report_1(scene => {
    sales = `{"TODAY":{"r99":2,"r199":1000001},"2027-02-30":{"r199":9}}`
    expect scene.report_sales(sales).status() == 200
    for plan in ["r99", "r199"] { scene.withdraw(plan) }
    expect scene.asha.report(20).body == r99_withdrawn
  })
}

test "a piece may have a malformed sales figure, but no total" {
  after_report_1(scene => {
    expect scene.report_sales(total_of_r199("-1"), more: true).status() == 202
    expect scene.report_sales(total_of_r199("0"), more: true).status() == 400
  })
}

test "sales figures that aren't JSON, repeat a key or are too large still refuse their report" {
  after_report_1(scene => {
    for sales in [
      total_of_r199("NaN"),
      total_of_r199("01"),
      total_of_r199(`{"a":1,"a":1}`),
      `{"TODAY":{"r199":1,"r199":1}}`,
      `{"TODAY":{"r199":1,"\u0072199":-1}}`,
      `{"TODAY":{"R199":1,"R199":1}}`,
      `{"TODAY":{},"TODAY":null}`,
      `{"never":{},"never":{}}`,
      `null,"sales":null`,
    ] {
      expect scene.report_sales(sales).status() == 400
    }

    expect scene.report_sales(json.quote("x".repeat(1 << 20))).status() == 413
  })
}
