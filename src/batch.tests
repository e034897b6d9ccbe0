fn lines(texts: [Str]) -> List<Line> { texts.map(text => Line { plan: text, text }) }

fn sent(withdrawals: [Str], offers: [Str], limit: Size) -> Text {
  fill(lines(withdrawals), lines(offers), limit).body([]).utf8_lossy()
}

test "a batch may be exactly as large as the limit, which counts bytes and not characters" {
  expect sent(["ww"], ["दिन"], 11) == "wwदिन"
  expect sent(["ww"], ["दिन"], 10) == "ww"
  expect sent(["ww"], ["दिन"], 0) == ""
}

test "a smaller change uses the room that a more useful one can't" {
  expect sent([], ["aaa", "bbbbb", "cc", "d"], 5) == "aaacc"
  expect fill([], lines(["aaa", "bbbbb", "cc", "d"]), 5).offers_left == lines(["bbbbb", "d"])
}

test "an offer that would fit still waits for a withdrawal that doesn't" {
  expect sent(["wwwww", "x"], ["a"], 4) == "x"
  batch = fill(lines(["wwwww", "x"]), lines(["a"]), 4)
  expect batch.withdrawals_left == lines(["wwwww"]) and batch.offers_left == lines(["a"])
  expect batch.changes_left() == 2 and batch.next_bytes() == 5
}
