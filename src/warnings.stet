// Tells a handset which of its prices are outdated, when the offers that would correct them wait.
import json { Json }
import ./batch { Batch, Line }
import ./handsets { Handset }
import ./names { PlanName }
import ./offers
import ./people { Agent, Posting }
import ./planner
import ./readiness
import ./state { State }
import ./withdrawals

data Warning is Json { check_price: Text }

spec fn is_warning(line: Line) -> Bool {
  offers.line_says(line.text, Warning { check_price: line.plan })
}

fn warning(name: Str) -> Line {
  claim result.plan == name and is_warning(result)

  // README.md tells handsets that a reply with this much room to spare has left out no warning.
  claim if PlanName.of(name) is not none { result.text.size <= 59 }

  Line { plan: name, text: "{json.encode(Warning { check_price: name })}\n" }
}

// For a plan whose offer is left. One that's due a withdrawal isn't to be sold at any price.
fn needs_warning(state: State, posting: Posting, handset: Handset, name: Str) -> Bool {
  claim result
    == (handset.holds.get(name) is some(held)
      and readiness.is_outdated(state, posting, name, held)
      and not withdrawals.is_due_withdrawal(state, posting, handset, name))

  held = handset.holds.get(name) else return false
  readiness.outdated_price(state, posting, name, held) is not none
    and not withdrawals.must_withdraw(state, posting, handset, name)
}

// The warnings that follow a batch. They get only the room that it leaves.
pub fn after(state: State, posting: Posting, handset: Handset, chosen: Batch) -> List<Line> {
  proved require chosen.size() <= handset.max_bytes
  spec room = handset.max_bytes - chosen.size()
  claim batch.total_bytes(result) <= room
  claim every line in result {
    is_warning(line)
      and needs_warning(state, posting, handset, line.plan)
      and any offer in chosen.offers_left { offer.plan == line.plan }
  }

  // One that's due is left out only if it's too large for the room that remains.
  claim every offer in chosen.offers_left {
    if needs_warning(state, posting, handset, offer.plan) {
      result.has(warning(offer.plan))
        or batch.total_bytes(result) + warning(offer.plan).text.size > room
    }
  }

  claim if chosen.offers_left.all_distinct(offer => offer.plan) {
    result.all_distinct(line => line.plan)
  }

  due = chosen.offers_left
    .filter(offer => needs_warning(state, posting, handset, offer.plan))
    .map(offer => warning(offer.plan))
  batch.fit(due, chosen.room_left(handset.max_bytes)).sent
}

// An agent is warned only of a price that their supervisor sees as outdated, at most once in a
// reply, and never of a plan that it offers or withdraws.
pub proof fn never_mislead(state: State, agent: Agent, handset: Handset) {
  claim if planner.next_batch(state, agent, handset) returns chosen {
    if after(state, agent.posting, handset, chosen) returns warned {
      warned.all_distinct(line => line.plan) and every line in warned {
        handset.holds.get(line.plan) is some(held)
          and readiness.is_outdated(state, agent.posting, line.plan, held)
          and not chosen.offers.any(offer => offer.plan == line.plan)
          and not chosen.all_withdrawals().any(withdrawal => withdrawal.plan == line.plan)
      }
    }
  }
}
