// Fills a handset's byte limit with lines that are already in order of usefulness.

// One line of a reply, as it's sent. It's a change, which withdraws or offers a plan, or else a
// warning of the plan's price.
pub data Line { plan: Text, text: Text }

pub data Selection { sent: List<Line>, left: List<Line> }

pub spec fn total_bytes(lines: [Line]) -> Int { lines.sum(line => line.text.size) }

// A line is passed over only if the more useful ones that are sent leave it no room.
pub spec fn best_that_fit(lines: [Line], room: Int) -> [Line] {
  last = lines.last() else return []
  better = best_that_fit(lines[..lines.size - 1], room)
  if total_bytes(better) + last.text.size <= room { better + [last] } else { better }
}

pub spec fn is_in_order(lines: [Line], rank: fn(Line) -> Int) -> Bool {
  every i in 0..lines.size {
    every j in i..lines.size { rank(lines[i]) <= rank(lines[j]) }
  }
}

// The bytes of those lines that are at least as useful as `other`.
pub spec fn bytes_ahead_of(other: Line, lines: [Line], rank: fn(Line) -> Int) -> Int {
  lines.sum(line => if rank(line) <= rank(other) { line.text.size } else { 0 })
}

pub proof fn less_useful_never_crowds_out(lines: [Line], room: Int, rank: fn(Line) -> Int) {
  require is_in_order(lines, rank)

  spec sent = best_that_fit(lines, room)
  claim every line in sent { lines.has(line) }
  claim is_in_order(sent, rank)
  claim every line in lines {
    sent.has(line) or bytes_ahead_of(line, sent, rank) + line.text.size > room
  }

  if not lines.is_empty() {
    less_useful_never_crowds_out(lines[..lines.size - 1], room, rank)
  }
}

pub fn fit(lines: [Line], room: Size) -> Selection {
  claim result.sent == best_that_fit(lines, room)
  claim total_bytes(result.sent) <= room
  claim is_permutation(result.sent + result.left, lines)
  claim every line in result.left { total_bytes(result.sent) + line.text.size > room }

  var sent = List<Line>(), left = List<Line>(), free = room
  for line in lines {
    invariant 0 <= free and free == room - total_bytes(sent)

    if line.text.size <= free {
      sent.push(line)
      free -= line.text.size
    } else {
      left.push(line)
    }
  }

  Selection { sent, left }
}

// What's sent and what's left, each with the most useful first.
pub data Batch {
  withdrawals: List<Line>,
  offers: List<Line>,
  withdrawals_left: List<Line>,
  offers_left: List<Line>,
}

pub spec fn Batch.size(self) -> Int { total_bytes(@withdrawals) + total_bytes(@offers) }

pub fn Batch.room_left(self, limit: Size) -> Size {
  proved require @size() <= limit
  claim result == limit - @size()

  limit - @withdrawals.sum(line => line.text.size) - @offers.sum(line => line.text.size)
}

pub spec fn Batch.all_withdrawals(self) -> [Line] { @withdrawals + @withdrawals_left }

pub spec fn Batch.all_offers(self) -> [Line] { @offers + @offers_left }

pub fn Batch.withdrawals_due(self) -> Int { @withdrawals.size + @withdrawals_left.size }

pub fn Batch.changes_left(self) -> Int { @withdrawals_left.size + @offers_left.size }

// The size of the most useful line that's left.
pub fn Batch.next_bytes(self) -> Int? {
  (@withdrawals_left.first() else @offers_left.first())?.text.size
}

pub fn fill(withdrawals: [Line], offers: [Line], limit: Size) -> Batch {
  claim result.size() <= limit

  // Each line is either sent or left, and just once.
  claim is_permutation(result.all_withdrawals(), withdrawals)
  claim is_permutation(result.all_offers(), offers)

  // Nothing is offered while a withdrawal waits, even if there's room for it.
  claim result.withdrawals == best_that_fit(withdrawals, limit)
  claim if total_bytes(withdrawals) <= limit {
    result.withdrawals == withdrawals
      and result.withdrawals_left.is_empty()
      and result.offers == best_that_fit(offers, limit - total_bytes(withdrawals))
  } else {
    result.offers.is_empty() and not result.withdrawals_left.is_empty()
  }

  // Whatever waits is too large for the room that remains, or is held up by such a withdrawal.
  claim every line in result.withdrawals_left { result.size() + line.text.size > limit }
  claim if result.withdrawals_left.is_empty() {
    every line in result.offers_left { result.size() + line.text.size > limit }
  }

  first = fit(withdrawals, limit)
  second = if first.left.is_empty() {
    fit(offers, limit - first.sent.sum(line => line.text.size))
  } else {
    Selection { sent: [], left: offers }
  }

  Batch {
    withdrawals: first.sent,
    offers: second.sent,
    withdrawals_left: first.left,
    offers_left: second.left,
  }
}

pub fn Batch.body(self, warnings: [Line]) -> List<u8> {
  claim result.size == @size() + total_bytes(warnings)
  claim result == bytes_of(@withdrawals) + bytes_of(@offers) + bytes_of(warnings)

  joined(@withdrawals) + joined(@offers) + joined(warnings)
}

spec fn bytes_of(lines: [Line]) -> [u8] { lines.flat_map(line => line.text.bytes) }

fn joined(lines: [Line]) -> List<u8> {
  claim result == bytes_of(lines) and result.size == total_bytes(lines)

  var bytes = List<u8>()
  for line in lines { bytes.extend(line.text) }

  bytes
}
