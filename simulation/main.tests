import system { FakeLog, FakeStdout }

test "a million visits all read back, on under a quarter of the cards that fresh fields need" {
  set_time_limit(120s)
  totals = simulate_visits(Card.new(), 1_000_000, 1)
  expect totals.misreads == 0
  expect totals.cards < 25_000
  expect totals.shortest_life is some(life) and life >= 17
}

// These are the demo's moods. Its card has 59 holes when it's refused, at the 40th visit.
test "a refused visit goes on a new card" {
  expect simulate_visits(Card.new(), 39, 1) == Totals { cards: 1, holes: 59 }
  expect simulate_visits(Card.new(), 40, 1) == Totals { cards: 2, holes: 60, shortest_life: 39 }
}

// README.md quotes these figures. A test's clock is simulated, so the visits take no time.
test "the report compares the cards used with fresh fields, and with checked cards" {
  set_time_limit(120s)
  var stdout = FakeStdout.new()
  with Console = edit stdout, Log = FakeLog.new() { expect main() == 0 }

  expect stdout.out.utf8_lossy().lines() == [
    "visits              1,000,000 in 0 ms",
    "cards used          24,066",
    "with fresh fields   100,000",
    "visits per card     41.55",
    "shortest life       33",
    "holes per visit     1.41",
    "misread moods       0",
    "",
    "checked cards",
    "cards used          37,308",
    "visits per card     26.80",
    "shortest life       18",
    "holes per visit     2.05",
    "misread moods       0",
  ]
}
