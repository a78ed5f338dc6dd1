// Shares turns among numbered players, by stride scheduling. A player whose turns cost twice as
// much gets half as many, and none is passed over for good.

pub type Turns {
  line: Heap<Turn> = Heap(),
  players_in_line: Set<Size> = Set(),
  // When the latest turn was due.
  now: Int = 0,
  tickets: Int = 0,
}
  claim every player in @players_in_line { @line.items().any(turn => turn.player == player) }

// Of two turns that are due together, the one with the earlier ticket goes first.
data Turn { due: Int, ticket: Int, player: Size }

fn is_before(a: Turn, b: Turn) -> Bool { (a.due, a.ticket) < (b.due, b.ticket) }

pub fn Turns.new() -> Turns { Turns {} }

pub spec fn Turns.has(self, player: Size) -> Bool { @players_in_line.has(player) }

pub fn Turns.is_empty(self) -> Bool {
  claim if result {
    every player: Size { not @has(player) }
  }

  @line.is_empty()
}

// Puts a player in line, unless it's there already. With a `cost`, it waits that much longer.
pub fn Turns.join(edit self, player: Size, cost: Int = 0) {
  claim every other: Size { @has(other) == (other == player or (old self).has(other)) }

  if not @players_in_line.add(player) { return }

  @line.push(Turn { due: @now + cost, ticket: @tickets, player }, is_before)
  @tickets += 1
}

// Takes the next player out of line. To go on playing, it has to join again.
pub fn Turns.next(edit self) -> Size? {
  claim every player: Size {
    @has(player) == (result != player and (old self).has(player))
  }

  claim if result is none {
    every player: Size { not @has(player) }
  }

  turn = try @line.pop(is_before)
  @players_in_line.swap_remove(turn.player)
  @now = turn.due
  turn.player
}
