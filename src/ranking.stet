// The order of usefulness. Changes queue by how long they've waited, and some get a head start.
import ./batch { Line }
import ./sales { Share, whole_share }
import ./urgency { Urgency }

const high_head_start = 72h
const best_seller_head_start = 48h

pub data Need { urgency: Urgency, waiting_since: Moment }

// A plan's parts travel together, so the plan is as pressing as the most pressing of them.
pub fn Need.joined(self, other: Need) -> Need {
  Need {
    urgency: @urgency.or_higher(other.urgency),
    waiting_since: min(@waiting_since, other.waiting_since),
  }
}

pub data Candidate { line: Line, need: Need, popularity: Share }

fn Candidate.is_critical(self) -> Bool { @need.urgency is :critical }

fn Candidate.place_in_queue(self) -> Int {
  for_urgency = if @need.urgency is :high { high_head_start.ms() } else { 0 }
  for_sales = best_seller_head_start.ms() * @popularity / whole_share
  @need.waiting_since.ms() - for_urgency - for_sales
}

// These are the weights in README.md. They're written out again so that a slip in the code's own
// can't pass.
pub spec fn rank(need: Need, popularity: Int) -> Int {
  head_start = (if need.urgency is :high { 72 * 3_600_000 } else { 0 })
    + 48 * 3_600_000 * popularity / whole_share
  behind_critical = if need.urgency is :critical { 0 } else { 1 << 64 }
  behind_critical + need.waiting_since.ms() - head_start
}

// Ties keep the order that they came in.
pub fn most_useful_first(candidates: [Candidate]) -> List<Candidate> {
  claim is_permutation(result, candidates)
  claim every i in 0..result.size {
    every j in i..result.size {
      rank(result[i].need, result[i].popularity) <= rank(result[j].need, result[j].popularity)
    }
  }

  // A critical change never waits for one that isn't.
  claim every i in 0..result.size {
    every j in i..result.size {
      if result[j].need.urgency is :critical { result[i].need.urgency is :critical }
    }
  }

  // Nothing waits for ever. Only a critical change can pass one that's more than five days older.
  claim every i in 0..result.size {
    every j in i..result.size {
      result[i].need.urgency is :critical
        or result[i].need.waiting_since.ms() - result[j].need.waiting_since.ms() <= (120h).ms()
    }
  }

  candidates.sorted_by(candidate => (not candidate.is_critical(), candidate.place_in_queue()))
}
