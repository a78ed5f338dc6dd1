// Shares turns among numbered players, by stride scheduling. A player whose turns cost twice as
// much gets half as many, and none is passed over for good.

pub type Turns {
  line: Heap<Turn> = Heap(),
  players_in_line: Set<Size> = Set(),
  // When the latest turn was due.
  now: Int = 0,
  tickets: Int = 0,
}

// Of two turns that are due together, the one with the earlier ticket goes first.
data Turn { due: Int, ticket: Int, player: Size }

fn is_before(a: Turn, b: Turn) -> Bool { (a.due, a.ticket) < (b.due, b.ticket) }

pub fn Turns.new() -> Turns { Turns {} }

pub fn Turns.is_empty(self) -> Bool { @line.is_empty() }

// Puts a player in line, unless it's there already. With a `cost`, it waits that much longer.
pub fn Turns.join(edit self, player: Size, cost: Int = 0) {
  if not @players_in_line.add(player) { return }

  @line.push(Turn { due: @now + cost, ticket: @tickets, player }, is_before)
  @tickets += 1
}

// Takes the next player out of line. To go on playing, it has to join again.
pub fn Turns.next(edit self) -> Size? {
  turn = try @line.pop(is_before)
  @players_in_line.swap_remove(turn.player)
  @now = turn.due
  turn.player
}
