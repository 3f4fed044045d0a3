test "a crab with no feeding still grows" (home: Cell) { expect growth(bare_beach(), home) == 1 }

test "weed feeds next door, and a pool feeds less but farther" {
  var beach = bare_beach()
  beach[15] = :weed
  expect (growth(beach, 16), growth(beach, 17), growth(beach, 18)) == (3, 1, 1)
  beach[15] = :pool
  expect (growth(beach, 16), growth(beach, 17), growth(beach, 18)) == (2, 2, 1)
}

test "feeding adds up, and nothing else is food" {
  var beach = bare_beach()
  beach[10] = :weed
  beach[11] = :weed
  beach[20] = :pool
  beach[17] = :lane
  beach[25] = :rock
  beach[26] = :shell(3)
  expect growth(beach, 18) == 6
}
