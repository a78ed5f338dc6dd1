// Plays `count` turns, where each player's cost is at its position in `costs`.
fn Turns.play(edit self, costs: [Int], count: Int) -> List<Size> {
  var played = List<Size>()
  for _ in 0..count {
    player = @next() else break
    played.push(player)
    @join(player, costs[player])
  }

  played
}

test "a player that costs three times as much gets a third as many turns" {
  var turns = Turns.new()
  turns.join(0)
  turns.join(1)
  turns.join(0)
  expect turns.play([1, 3], 8) == [0, 1, 0, 0, 1, 0, 0, 0]
}

test "a player that joins late doesn't make up for the turns that it missed" {
  var turns = Turns.new()
  turns.join(0)
  _ = turns.play([1], 100)
  turns.join(1)
  expect turns.play([1, 1], 4) == [1, 0, 1, 0]
}
