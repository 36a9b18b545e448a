// Whose turn it is. Turns, rounds and seats are all counted from 0.

pub fn round_of(crew_size: Size, turn: Size) -> Size {
  require crew_size > 0

  turn / crew_size
}

// Returns the position, in the first round's order, of the person who takes this turn.
pub fn seat(crew_size: Size, turn: Size) -> Size {
  require crew_size > 0
  claim result < crew_size

  step = turn % crew_size
  if round_of(crew_size, turn) % 2 == 0 { step } else { crew_size - 1 - step }
}

pub proof fn first_round_is_in_order(crew_size: Size, turn: Size) {
  require turn < crew_size
  claim seat(crew_size, turn) == turn
}

// The turns on either side of a round's start mirror each other. With the claim above, this also
// gives everyone exactly one turn in each round.
pub proof fn each_round_reverses_the_last(
  crew_size: Size,
  round: Size,
  earlier: Size,
  later: Size,
) {
  require round * crew_size <= later < (round + 1) * crew_size
  require later - round * crew_size == round * crew_size - 1 - earlier
  claim seat(crew_size, later) == seat(crew_size, earlier)
}

expect List.filled_by(8, turn => seat(3, turn)) == [0, 1, 2, 2, 1, 0, 0, 1]
expect List.filled_by(3, turn => seat(1, turn)) == [0, 0, 0]
