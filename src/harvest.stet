// The most that a mold could score in one move. Instinct can miss it, since it follows one trail to
// each flake, and the best tube may be one that serves two.
import ./game { Action, Game }
import ./grid { Direction, Spot, neighbor }
import ./score { connected_food }

data Harvest { actions: List<Action>, food: Int }

// The fewest steps that leave the mover's score highest. There are none if growing can't raise it.
pub fn best(game: Game) -> List<Action> {
  claim game.accepts(result)

  best_from(game, game.dish.spots_where(cell => cell is :agar | :flake(_, _))).actions
}

// Tries each of the spots as the next step. A tube that joins nothing is only worth laying if the
// next step goes on from it. Any other step is followed in its own piece, since only one scores.
fn best_from(game: Game, spots: [Spot]) -> Harvest {
  claim game.accepts(result.actions)
  decreases game.steps_left

  var richest = Harvest { actions: [], food: connected_food(game.dish, game.mover) }
  for spot in spots {
    if game.refusal(:grow(spot)) is not none { continue }

    is_gain = game.dish.cells[spot] is :flake(_, _) or is_between_pieces(game, spot)
    if not is_gain and game.steps_left == 1 { continue }

    var grown = copy game
    grown.play([:grow(spot)])
    rest = best_from(grown, if is_gain { beside_piece(grown, spot) } else { neighbors(spot) })
    if (rest.food, -rest.actions.size - 1) > (richest.food, -richest.actions.size) {
      richest = Harvest { actions: [Action.grow(spot)] + rest.actions, food: rest.food }
    }
  }

  richest
}

fn is_between_pieces(game: Game, spot: Spot) -> Bool {
  parts = neighbors(spot).filter(next => game.dish.cells[next].owner() == game.mover)
  if parts.size < 2 { return false }

  piece = game.dish.piece_around(game.mover, parts[0])
  not parts.all(part => piece.has(part))
}

// The neighbors of each spot in the mover's piece that has this part.
fn beside_piece(game: Game, part: Spot) -> List<Spot> {
  Set.of(game.dish.piece_around(game.mover, part).flat_map(spot => neighbors(spot))).keys()
}

fn neighbors(spot: Spot) -> List<Spot> {
  Direction.all.filter_map(direction => neighbor(spot, direction))
}
