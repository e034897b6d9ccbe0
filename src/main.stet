// Chooses which catalog changes fit into a sales agent's brief connection.
//
// These must never happen, and each is followed by what stops it.
//
// Who may do what
// - Anyone but the admin gives out a job or a token, or anyone but a district's managers changes
//   its catalog: `State.rules`.
// - A report is saved for someone else, or over a later one: `State.rules`.
// - An outsider sees a district's agents: the claims of `oversight.agents_page`.
//
// Batches
// - A batch is over its handset's limit: the claims of `sync.sync` and `batch.fill`.
// - Headers crowd out a full batch's last line: test/headers.py checks README.md's figure for them.
// - A handset gets half of a plan's changes, a change that fits isn't sent or is sent twice, or an
//   offer is crowded out by a less useful one: the claims of `planner.next_batch`.
// - A publication hides an urgent change before it: the claims in plans.stet.
// - A version comes to mean two parts of a plan: `State.rules`.
//
// Withdrawals
// - An offer is sent while a withdrawal waits: the claims of `planner.next_batch`.
// - A withdrawal goes unheard because its plan came back: those claims, and
//   `planner.is_sellable_or_withdrawn`.
// - A reply hides that withdrawals are due: the claims of `sync.reply`.
//
// What an agent can sell, and what's outdated
// - A plan is sellable without matching parts, or comes back and is sellable by parts that it no
//   longer has: the claims of `readiness.can_sell`.
// - A handset starts selling a plan that no report made sellable: the claims of `reports.save`, and
//   `planner.starts_only_what_is_sellable`. district.tests tries the handset's duty.
// - An agent's outdated price or terms are hidden: the claims of `oversight.agents_page`.
// - A new token hides what an agent carries, or a report is named or makes a plan sellable after
//   its token was replaced: `State.rules`, and the claims of `oversight.agents_page`.
//
// Short reports and pieces
// - A short report is applied to the wrong holdings, or a lost reply leaves a handset with no
//   report to name: the claims of `reports.save`. signal.tests tries the handset's duty.
// - A piece gets an offer, or changes what a supervisor sees: the claims of `sync.sync` and
//   `reports.save`.
//
// Warnings
// - An agent is warned of a price that isn't outdated, or of a plan that the same reply offers or
//   withdraws: `warnings.never_mislead`.
// - A warning displaces a change, or reaches a handset that didn't ask: the claims of `sync.reply`.
// - A warning disappears while its price is wrong: the claims of `warnings.warning` and
//   `warnings.after`. warnings.tests tries the handset's duty.
// - Asking for warnings changes a header, or what a supervisor sees: district.tests.
//
// Sales
// - A sale counts twice: `State.rules`.
// - A malformed sales figure changes a reply: a `SalesFigures` has none, and sales_figures.tests
//   compares the replies with and without them.

import cores
import settings
import system
import server/config
import server/http
import server/saved_state
import ./access
import ./admin
import ./catalog
import ./oversight
import ./state { database }
import ./sync

fn add_routes(edit router: http.Router<Text>) {
  admin.add_routes(edit router)
  catalog.add_routes(edit router)
  sync.add_routes(edit router)
  oversight.add_routes(edit router)
  router.health("/healthz", () => true)
}

fn main() {
  system.private_file_modes()
  host = settings.host("HOST") else "127.0.0.1"
  port = settings.port("PORT") else 8080
  admin_token = config.token_from_env("ADMIN_TOKEN", "admin")
  http_config = http.Config {
    max_body: 1 << 20,
    staff_role: access.admin_role,
    logged_params: ["id", "district", "plan"],
  }

  // Check the settings first, since opening the data may upgrade it, and that can't be undone.
  http_config.validate(host)
  with saved_state.Store = database.open() {
    cores.each(config.core_count(port), _ => {
      http.serve(
        host,
        port,
        http_config,
        request => access.sign_in(admin_token, request),
        http.coded_errors,
        add_routes,
        store: database.upkeep(),
      )
    })
  }
}
