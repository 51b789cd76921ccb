// The most pressing thing that the player may not have noticed.
import ./dish { turns_to_live, turns_to_wither }
import ./game { Game, last_salt_turn, steps_per_move, turns_per_game }
import ./pieces

pub fn for_player(game: Game) -> Text {
  dish = game.dish
  if not dish.body(:player).has(true) { return "Your mold has died, and can't grow again." }
  if dish.flakes(:player).is_empty() {
    return "You have no flake. Take one before your tubes wither."
  }

  withering = dish.starving_tubes(:player)
    .count(spot => dish.cells[spot] is :tube(_, hunger) and turns_to_live(hunger) == 1)
  if withering > 0 {
    return "{withering} of your tubes will wither at the end of this turn."
  }

  has_salt = can_still_salt(game)
  if has_salt and game.turn() == last_salt_turn { return "This is the last turn for salt." }

  if pieces.networks(dish, :player).size > 1 {
    return "Your mold is in pieces. Only the richest with two or more flakes scores."
  }

  if should_free_tubes(game) {
    way = way_to_free_tubes(dish.supply(:player) > 0, has_salt)
    return "Tubes are short. {way} would starve some back."
  }

  if game.turn() == 1 and game.steps_left > 0 {
    "Aim at an oat flake with Tab or the arrows, and press Space to grow."
  } else {
    ""
  }
}

// Salt takes a whole move, so once the player has moved, the next chance is in the next turn.
fn can_still_salt(game: Game) -> Bool {
  next_chance = if game.steps_left == steps_per_move { game.turn() } else { game.turn() + 1 }
  game.grains_left(:player) > 0 and next_chance <= last_salt_turn
}

// Tubes are short and none are on their way back, but any that starved now could still be used.
fn should_free_tubes(game: Game) -> Bool {
  game.dish.supply(:player) < steps_per_move
    and game.dish.starving_tubes(:player).is_empty()
    and game.turns_played + turns_to_wither < turns_per_game
}

// A mold whose tubes are all fed has flakes, so it can always let go.
table way_to_free_tubes(has_tubes: Bool, has_salt: Bool) -> Str {
  true  | true  => "A shortcut, letting go (x), or salt on a branch of yours"
  true  | false => "A shortcut, or letting go of a flake (x),"
  false | true  => "Letting go (x), or salt on a branch of yours,"
  false | false => "Letting go of a flake (x)"
}
