import ./rules/day

test "no two crabs on a beach share a name, even if every shell is played" (number: u32) {
  game = day.deal(number)
  most_crabs = game.village.crabs.size + (game.hand + game.deck).count(tile => tile is :shell(_))
  expect Set.of(List.filled_by(most_crabs, id => crab_name(id))).size == most_crabs
}
