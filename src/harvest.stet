// The most that a mold could score in one move. Instinct can miss it, since it follows one trail to
// each flake, and the best tube may be one that serves two.
import ./game { Action, Game }
import ./grid { Spot, neighbors }
import ./pieces { beside_piece, is_between_pieces }
import ./score { connected_food }

data Harvest { actions: List<Action>, food: Int }

// The fewest steps that leave the mover's score highest. There are none if growing can't raise it.
pub fn best(game: Game) -> List<Action> {
  claim game.accepts(result)

  best_from(game, game.dish.spots_where(cell => cell is :agar | :flake(_, _))).actions
}

// Tries each of the spots as the next step. A tube that joins nothing is only worth laying if the
// next step goes on from it. Any other step is followed in its own piece, since only one scores.
fn best_from(game: Game, spots: [Spot]) -> Harvest {
  claim game.accepts(result.actions)
  decreases game.steps_left

  var best_yet = Harvest { actions: [], food: connected_food(game.dish, game.mover) }
  for spot in spots {
    if game.refusal(:grow(spot)) is not none { continue }

    is_gain =
      game.dish.cells[spot] is :flake(_, _) or is_between_pieces(game.dish, game.mover, spot)
    if not is_gain and game.steps_left == 1 { continue }

    var grown = copy game
    grown.play([:grow(spot)])
    next_spots = if is_gain { beside_piece(grown.dish, game.mover, spot) } else { neighbors(spot) }
    rest = best_from(grown, next_spots)
    if (rest.food, -rest.actions.size - 1) > (best_yet.food, -best_yet.actions.size) {
      best_yet = Harvest { actions: [Action.grow(spot)] + rest.actions, food: rest.food }
    }
  }

  best_yet
}
