test "a million visits all read back, on under a quarter of the cards that fresh fields need" {
  set_time_limit(120s)
  totals = simulate_visits(1_000_000, 1)
  expect totals.misreads == 0
  expect totals.cards < 25_000
  expect totals.shortest_life is some(life) and life >= 17
}

// These are the demo's moods. Its card has 59 holes when it's refused, at the 40th visit.
test "a refused visit goes on a new card" {
  expect simulate_visits(39, 1) == Totals { cards: 1, holes: 59 }
  expect simulate_visits(40, 1) == Totals { cards: 2, holes: 60, shortest_life: 39 }
}
