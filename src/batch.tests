fn changes(lines: [Str]) -> List<Change> { lines.map(line => Change { plan: line, line }) }

fn sent(withdrawals: [Str], offers: [Str], limit: Size) -> Text {
  fill(changes(withdrawals), changes(offers), limit).body([]).utf8_lossy()
}

test "a batch may be exactly as large as the limit, which counts bytes and not characters" {
  expect sent(["ww"], ["दिन"], 11) == "wwदिन"
  expect sent(["ww"], ["दिन"], 10) == "ww"
  expect sent(["ww"], ["दिन"], 0) == ""
}

test "a smaller change uses the room that a more useful one can't" {
  expect sent([], ["aaa", "bbbbb", "cc", "d"], 5) == "aaacc"
  expect fill([], changes(["aaa", "bbbbb", "cc", "d"]), 5).offers_left == changes(["bbbbb", "d"])
}

test "an offer that would fit still waits for a withdrawal that doesn't" {
  expect sent(["wwwww", "x"], ["a"], 4) == "x"
  batch = fill(changes(["wwwww", "x"]), changes(["a"]), 4)
  expect batch.withdrawals_left == changes(["wwwww"]) and batch.offers_left == changes(["a"])
  expect batch.changes_left() == 2 and batch.next_bytes() == 5
}
