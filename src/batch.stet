// Fills a handset's byte limit with changes that are already in order of usefulness.

// One line of a reply, as it's sent. It has all that a handset needs to know about one plan, or
// else warns of its price.
pub data Change { plan: Text, line: Text }

pub data Selection { sent: List<Change>, left: List<Change> }

pub spec fn total_bytes(changes: [Change]) -> Int { changes.sum(change => change.line.size) }

// A change is passed over only if the more useful ones that are sent leave it no room.
pub spec fn best_that_fit(changes: [Change], room: Int) -> [Change] {
  last = changes.last() else return []
  better = best_that_fit(changes[..changes.size - 1], room)
  if total_bytes(better) + last.line.size <= room { better + [last] } else { better }
}

pub spec fn is_in_order(changes: [Change], rank: fn(Change) -> Int) -> Bool {
  every i in 0..changes.size {
    every j in i..changes.size { rank(changes[i]) <= rank(changes[j]) }
  }
}

// The bytes of those changes that are at least as useful as `other`.
pub spec fn bytes_ahead_of(other: Change, changes: [Change], rank: fn(Change) -> Int) -> Int {
  changes.sum(change => if rank(change) <= rank(other) { change.line.size } else { 0 })
}

pub proof fn less_useful_never_crowds_out(changes: [Change], room: Int, rank: fn(Change) -> Int) {
  require is_in_order(changes, rank)

  spec sent = best_that_fit(changes, room)
  claim every change in sent { changes.has(change) }
  claim is_in_order(sent, rank)
  claim every change in changes {
    sent.has(change) or bytes_ahead_of(change, sent, rank) + change.line.size > room
  }

  if not changes.is_empty() {
    less_useful_never_crowds_out(changes[..changes.size - 1], room, rank)
  }
}

pub fn fit(changes: [Change], room: Size) -> Selection {
  claim result.sent == best_that_fit(changes, room)
  claim total_bytes(result.sent) <= room
  claim every change in result.sent { changes.has(change) }
  claim every change in changes { result.sent.has(change) or result.left.has(change) }
  claim is_permutation(result.sent + result.left, changes)
  claim every change in result.left { total_bytes(result.sent) + change.line.size > room }

  var sent = List<Change>(), left = List<Change>(), free = room
  for change in changes {
    invariant 0 <= free and free == room - total_bytes(sent)

    if change.line.size <= free {
      sent.push(change)
      free -= change.line.size
    } else {
      left.push(change)
    }
  }

  Selection { sent, left }
}

// What's sent and what's left, each with the most useful first.
pub data Batch {
  withdrawals: List<Change>,
  offers: List<Change>,
  withdrawals_left: List<Change>,
  offers_left: List<Change>,
}

pub spec fn Batch.size(self) -> Int { total_bytes(@withdrawals) + total_bytes(@offers) }

pub fn Batch.room_left(self, limit: Size) -> Size {
  proved require @size() <= limit
  claim result == limit - @size()

  limit - @withdrawals.sum(change => change.line.size) - @offers.sum(change => change.line.size)
}

pub spec fn Batch.all_withdrawals(self) -> [Change] { @withdrawals + @withdrawals_left }

pub spec fn Batch.all_offers(self) -> [Change] { @offers + @offers_left }

pub fn Batch.withdrawals_due(self) -> Int { @withdrawals.size + @withdrawals_left.size }

pub fn Batch.changes_left(self) -> Int { @withdrawals_left.size + @offers_left.size }

// The size of the most useful line that's left.
pub fn Batch.next_bytes(self) -> Int? {
  (@withdrawals_left.first() else @offers_left.first())?.line.size
}

pub fn fill(withdrawals: [Change], offers: [Change], limit: Size) -> Batch {
  claim result.size() <= limit
  claim every change in result.withdrawals { withdrawals.has(change) }
  claim every change in result.offers { offers.has(change) }

  // Each change is either sent or left, and just once.
  claim is_permutation(result.all_withdrawals(), withdrawals)
  claim is_permutation(result.all_offers(), offers)

  // Nothing is offered while a withdrawal waits, even if there's room for it.
  claim result.offers.is_empty() or every change in withdrawals { result.withdrawals.has(change) }

  // Whatever waits is too large for the room that remains, or is held up by such a withdrawal.
  claim every change in withdrawals {
    result.withdrawals.has(change) or result.size() + change.line.size > limit
  }

  claim if total_bytes(withdrawals) <= limit {
    every change in offers {
      result.offers.has(change) or result.size() + change.line.size > limit
    }
  }

  claim every change in result.withdrawals_left { result.size() + change.line.size > limit }
  claim if result.withdrawals_left.is_empty() {
    every change in result.offers_left { result.size() + change.line.size > limit }
  }

  claim if total_bytes(withdrawals) <= limit {
    result.withdrawals == withdrawals and result.withdrawals_left.is_empty()
  } else {
    result.offers.is_empty() and not result.withdrawals_left.is_empty()
  }

  claim result.withdrawals == best_that_fit(withdrawals, limit)
  claim if total_bytes(withdrawals) <= limit {
    result.offers == best_that_fit(offers, limit - total_bytes(withdrawals))
  }

  first = fit(withdrawals, limit)
  second = if first.left.is_empty() {
    fit(offers, limit - first.sent.sum(change => change.line.size))
  } else {
    Selection { sent: [], left: offers }
  }

  Batch {
    withdrawals: first.sent,
    offers: second.sent,
    withdrawals_left: first.left,
    offers_left: second.left,
  }
}

pub fn Batch.body(self, warnings: [Change]) -> List<u8> {
  claim result.size == @size() + total_bytes(warnings)
  claim result == bytes_of(@withdrawals) + bytes_of(@offers) + bytes_of(warnings)

  joined(@withdrawals) + joined(@offers) + joined(warnings)
}

spec fn bytes_of(changes: [Change]) -> [u8] { changes.flat_map(change => change.line.bytes) }

fn joined(changes: [Change]) -> List<u8> {
  claim result == bytes_of(changes) and result.size == total_bytes(changes)

  var bytes = List<u8>()
  for change in changes { bytes.extend(change.line) }

  bytes
}
