// Proves that a say stays secret until all are in. Take two games that differ only in their says.
// They look the same, and any move keeps them that way until the last say. Nothing calls this code.
//
// A room's messages are made of what's compared here, so add any new way of showing a game.
import ./chart
import ./computer
import ./game { Event, Game, Illegal, Move, Seat, differ_in_says, look_alike }
import ./story
import ./water { Level }

pub proof fn views_hide_says(
  a: Game,
  b: Game,
  seat: Seat,
  level: Level,
  happened: Event,
  names: [Text],
) {
  require differ_in_says(a, b)
  claim if story.board(a, names) returns shown and story.board(b, names) returns other {
    shown == other
  }

  claim if story.prompt(a, seat, names) returns shown
      and story.prompt(b, seat, names) returns other {
    shown == other
  }

  claim if story.event(happened, a, names) returns shown
      and story.event(happened, b, names) returns other {
    shown == other
  }

  claim if chart.at_level(a, level) returns shown and chart.at_level(b, level) returns other {
    shown == other
  }
}

// A room shows these too, by moving for a player who has run out of time.
pub proof fn turns_hide_says(a: Game, b: Game, seat: Seat) {
  require differ_in_says(a, b)
  claim a.is_turn_of(seat) == b.is_turn_of(seat)
  claim if a.is_turn_of(seat) { a.default_move() == b.default_move() }
}

// The computer can't cheat, and so its moves give no say away either.
pub proof fn computer_sees_no_secrets(a: Game, b: Game, seat: Seat) {
  require look_alike(a, b) and a.is_turn_of(seat)
  claim computer.choose_move(a, seat) == computer.choose_move(b, seat)
}

type Outcome = made(List<Event>) | refused(Illegal)

fn outcome(edit game: Game, seat: Seat, move: Move) -> Outcome {
  :made(game.play(seat, move) catch reason { return :refused(reason) })
}

// The seat makes the same move in both games, or else has two different says accepted. Unless it
// was the last say, the news or the refusal is the same. In other phases there are no says to hide.
pub fn moves_hide_says(
  edit a: Game,
  edit b: Game,
  seat: Seat,
  move_a: Move,
  move_b: Move,
) -> ProofOnly<Bool> fails nothing {
  proved require a.phase is :say and differ_in_says(a, b)
  claim result

  is_last = a.waiting.all(other => other == seat)
  (told_a, told_b) = (outcome(edit a, seat, move_a), outcome(edit b, seat, move_b))
  are_both_made = told_a is :made(_) and told_b is :made(_)
  if move_a != move_b and not are_both_made { return proof_only(true) }
  proof_only((is_last and are_both_made) or (told_a == told_b and differ_in_says(a, b)))
}
