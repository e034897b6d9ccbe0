// Asha's full report 1 holds all of r99 and r199, and then her token is replaced.
import server/scenarios { kill, start, wait }
import ./sitapur { Scene, after_report_1 }

with scenarios

test "a new token hides nothing outdated until a report under it is acknowledged" {
  after_report_1(scene => {
    reported_at = scene.shown("reported_at")
    scene.raise("r199")
    scene.withdraw("r99")
    scene.asha.replace_token()
    expect scene.is_shown_outdated() and scene.shown("outdated_prices.size") == "2"
    expect [0, 1].map(at => scene.shown("outdated_prices.{at}.plan")) == [`"r199"`, `"r99"`]
    expect scene.shown("outdated_terms") == `["r99"]` and scene.shown("can_sell") == "[]"
    expect scene.shown("reported_at") == reported_at

    page = scene.supervisor.get("/districts/sitapur/agents?outdated=true").body
    short = scene.asha.client.post("/sync", `{"number":2,"since":1,"max_bytes":500}`)
    expect short.status() == 409 and short.text_at("error") == "full_report_needed"
    for step in ["restart", "piece", "token"] {
      wait(1s)
      match step {
        "restart" => {
          kill()
          start([])
        }
        "piece" => {
          piece = `{"number":7,"more":true,"max_bytes":500,"holds":{}}`
          expect scene.asha.client.post("/sync", piece).status() == 202
        }
        else => scene.asha.replace_token()
      }

      expect scene.supervisor.get("/districts/sitapur/agents?outdated=true").body == page
    }

    scene.asha.holds.clear()
    _ = scene.asha.report(500)
    expect not scene.is_shown_outdated() and scene.shown("reported_at") != reported_at
  })
}

test "what was held under an old token is judged by today's catalog, and isn't sellable" {
  after_report_1(scene => {
    scene.asha.replace_token()
    expect not scene.is_shown_outdated() and not scene.is_listed("can_sell=r199")
    scene.raise("r199")
    expect scene.is_shown_outdated()
    expect scene.shown("outdated_prices.0.held_paise") == "19900"
    expect scene.shown("outdated_prices.0.current_paise") == "20900"
  })
}
