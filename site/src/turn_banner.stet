// The top of the board while the crew are picking, which says whose turn it is.
import widgets/dialog
import ../../src/lineup { Lineup }
import ../../src/picking

pub view TurnBanner(plan_number: Int, lineup: Lineup) {
  live headline = if lineup.current.is_mine {
    "It's your turn"
  } else {
    "It's {lineup.current.person}'s turn"
  }

  <title>"{@headline}"</title>
  <hgroup aria-live="polite">
    <h1 class.lamplit={lineup.current.is_mine}>{@headline}</h1>
    <p>{advice(lineup)}</p>
  </hgroup>
  if lineup.current.is_mine {
    <button on.click={await pass(plan_number, lineup.current.turn, pass_warning(lineup))}>
      "Pass"
    </button>
  }
}

fn advice(lineup: Lineup) -> Text {
  now = lineup.current.turn
  seats = lineup.rounds.flat_map(round => round.seats)
  mine = seats.first_where(seat => seat.is_mine and seat.turn > now)
    else return "You aren't taking part, but you can watch."
  match (lineup.current.is_mine, mine.turn - now - 1) {
    (true, 0) => "Pick one comfort to keep on. The next turn is yours too."
    (true, _) => "Pick one comfort to keep on."
    (false, 0) => "You're next."
    (false, between) => "You're up in {between + 1} turns."
  }
}

fn pass_warning(lineup: Lineup) -> Text {
  seats = lineup.rounds.flat_map(round => round.seats)
  if lineup.pass_would_end_it {
    "Everyone else has passed, so this ends the picking. Whatever is left gets switched off."
  } else if seats.any(seat => seat.is_mine and seat.turn == lineup.current.turn + 1) {
    "The next turn is yours too, so you can still pick then."
  } else {
    "This could be your last turn, if the others use up what's left or everyone passes."
  }
}

// The turn is fixed before the question is asked. Without the question, the second half of a double
// click could land after the screen had moved on, and pass the same person's next turn too.
fn pass(plan_number: Int, turn: Int, warning: Text) {
  if await dialog.confirm("Pass this turn?", detail: warning, accept: "Yes, pass") {
    await Server.picking.pass(plan_number, turn)
  }
}
