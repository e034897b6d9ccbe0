// Tells a handset which of its prices are outdated, when the offers that would correct them wait.
import json { Json }
import ./batch { Batch, Change }
import ./handsets { Handset }
import ./people { Posting }
import ./planner
import ./readiness
import ./state { State }

data Warning is Json { check_price: Text }

fn warning(name: Str) -> Change {
  Change { plan: name, line: "{json.encode(Warning { check_price: name })}\n" }
}

// A plan that's due a withdrawal isn't to be sold at any price.
fn needs_warning(state: State, posting: Posting, handset: Handset, name: Str) -> Bool {
  held = handset.holds.get(name) else return false
  readiness.outdated_price(state, posting, name, held) is not none
    and not planner.must_withdraw(state, posting, handset, name)
}

// The warnings that follow a batch. They get only the room that it leaves.
pub fn after(state: State, posting: Posting, handset: Handset, chosen: Batch) -> List<Change> {
  due = chosen.offers_left
    .filter(offer => needs_warning(state, posting, handset, offer.plan))
    .map(offer => warning(offer.plan))
  batch.fit(due, handset.max_bytes - chosen.size()).sent
}
