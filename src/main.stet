// Chooses which catalog changes fit into a sales agent's brief connection.
//
// What must never happen, and what stops it:
// - Someone other than the admin gives out a job or a token. `State.rules` refuses that.
// - Someone changes the catalog of a district that they don't manage. `State.rules` refuses that.
// - A batch is over its handset's limit. The claims in sync.stet and batch.stet rule that out.
// - Headers crowd out a full batch's last line. test/headers.py checks README.md's figure for them.
// - An offer is sent while a withdrawal waits. `planner.next_batch` has a claim against that.
// - A withdrawal goes unheard because its plan came back. `planner.is_sellable_or_withdrawn` and
//   the claims of `planner.next_batch` rule that out.
// - A reply hides that withdrawals are due. `sync.reply` has claims against that.
// - A handset gets half of a plan's changes. `planner.next_batch` has a claim against that.
// - A change that fits isn't sent, or is sent twice. `planner.next_batch` has claims against that.
// - An offer is crowded out by a less useful one. `planner.next_batch` has a claim against that.
// - A plan is sellable without matching parts. `readiness.can_sell` has a claim against that.
// - A handset starts selling a plan that no report made sellable. The claims of `reports.save`
//   and `planner.starts_only_what_is_sellable` rule that out, and district.tests tries its rule.
// - A plan that comes back is sellable by parts that it no longer has. The same claim covers that.
// - A publication hides an urgent change before it. The claims in plans.stet rule that out.
// - An agent's outdated price or terms are hidden. `oversight.agents_page` has a claim against
//   that.
// - A new token hides what an agent carries. `State.rules` refuses that.
// - An outsider sees a district's agents. `oversight.agents_page` has a claim against that.
// - A sale counts twice. `State.rules` refuses that.
// - A malformed sales figure changes a reply. A `SalesFigures` has none, and sales_figures.tests
//   compares the replies with and without them.
// - A version comes to mean two parts of a plan. `State.rules` refuses that.
// - A report is saved for someone else, or over a later one. `State.rules` refuses that.
// - A short report is applied to the wrong holdings. `reports.save` has claims against that.
// - A report is named, or makes a plan sellable, after its token was replaced. `State.rules` and
//   the claim of `oversight.agents_page` rule that out.
// - A lost reply leaves a handset with no report to name. `reports.save` has a claim against
//   that, and signal.tests tries the handset's rule.
// - A piece gets an offer, or changes what a supervisor sees. The claims in sync.stet rule that
//   out.
// - An agent is warned of a price that isn't outdated, or of a plan that the same reply offers or
//   withdraws. `warnings.never_mislead` rules that out.
// - A warning displaces a change, or reaches a handset that didn't ask. `sync.reply` has claims
//   against that.
// - A warning disappears while its price is wrong. `warnings.warning` has a claim for the handset's
//   duty, and warnings.tests tries that duty.
// - Asking for warnings changes a header, or what a supervisor sees. district.tests checks that.

import cores
import settings
import system
import server/config
import server/http
import server/saved_state
import ./access
import ./admin
import ./catalog
import ./oversight
import ./state { database }
import ./sync

fn add_routes(edit router: http.Router<Text>) {
  admin.add_routes(edit router)
  catalog.add_routes(edit router)
  sync.add_routes(edit router)
  oversight.add_routes(edit router)
  router.health("/healthz", () => true)
}

fn main() {
  system.private_file_modes()
  host = settings.host("HOST") else "127.0.0.1"
  port = settings.port("PORT") else 8080
  admin_token = config.token_from_env("ADMIN_TOKEN", "admin")
  http_config = http.Config {
    max_body: 1 << 20,
    staff_role: access.admin_role,
    logged_params: ["id", "district", "plan"],
  }

  // Check the settings first, since opening the data may upgrade it, and that can't be undone.
  http_config.validate(host)
  with saved_state.Store = database.open() {
    cores.each(config.core_count(port), _ => {
      http.serve(
        host,
        port,
        http_config,
        request => access.sign_in(admin_token, request),
        http.coded_errors,
        add_routes,
        store: database.upkeep(),
      )
    })
  }
}
