test "moods are 0 to 63, and positions are 1 to 63" {
  n = each(-1, 0, 1, 63, 64)
  expect (Mood.of(n) is not none) == [0, 1, 63].has(n)
  expect (Position.of(n) is not none) == [1, 63].has(n)
}

expect "{Refused { mood: 4 }}" == "no set of the card's unpunched positions gives mood 4"
