// What follows from the rules over several actions or moves.
part of game

// Whichever mold lays a tube, it's still there two turns later, unless it's salted or fresh oats
// make it that mold's flake. Nothing calls this. It's a function since a claim can't make calls
// that change a game.
pub fn new_tube_outlasts_two_turns(start: Game, spot: Spot) -> Bool {
  require start.dish.cells[spot] is :agar and start.turns_played + 2 < turns_per_game
  claim result

  var game = copy start
  game.act(:grow(spot)) catch Refusal(_) { return true }
  game.end_move()
  game.end_move()
  game.end_move()
  game.end_move()
  cell = game.dish.cells[spot]
  cell.is_tube_of(start.mover) or (start.is_marked(spot) and cell.is_flake_of(start.mover))
}

pub proof fn actions_follow_on(game: Game, first: [Action], second: [Action]) {
  claim if game.after_actions(first) is some(middle) {
    identical(game.after_actions(first + second), middle.after_actions(second))
  }

  decreases first.size

  if first.size > 0 and game.after_action(first[0]) is some(next) {
    actions_follow_on(next, first[1..], second)
  }
}

pub proof fn hidden_oats_allow_the_same(game: Game, other: Game, actions: [Action]) {
  require game.looks_like(other)
  claim game.accepts(actions) == other.accepts(actions)
  decreases actions.size

  if actions.size > 0
      and game.after_action(actions[0]) is some(next)
      and other.after_action(actions[0]) is some(other_next) {
    hidden_oats_allow_the_same(next, other_next, actions[1..])
  }
}
