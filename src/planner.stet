// The computer's play. It tries each promising way to begin a move, plays the rest of the game by
// instinct for both molds, and keeps the move that ends best.
import ./game { Action, Game, last_salt_turn }
import ./grid { Direction, Spot, area, neighbor }
import ./instinct
import ./score { connected_food }

const shortcuts_to_try = 6

// Returns a whole move for the mold whose move it is, which may be to do nothing.
pub fn choose_move(game: Game) -> List<Action> {
  require not game.is_over()

  plans = openings(game).map(opening => plan_from(game, opening))
  best = plans.max_by(plan => plan.value) else panic("there's always the empty opening")
  best.actions
}

data Plan { actions: List<Action>, value: Int }

fn plan_from(game: Game, opening: List<Action>) -> Plan {
  mold = game.mover
  var future = after(game, opening)
  actions = opening + instinct.use_up_move(edit future)
  future.end_move()
  while not future.is_over() {
    _ = instinct.use_up_move(edit future)
    future.end_move()
  }

  lead = connected_food(future.dish, mold) - connected_food(future.dish, mold.rival())
  Plan { actions, value: lead + worth_of_a_grain(game) * future.grains_left(mold) }
}

// Salt is saved until it seems to gain more than this much food. Instinct is poor at repairs, so an
// early cut looks better than it is.
fn worth_of_a_grain(game: Game) -> Int { max(last_salt_turn - game.turns_played, 0) }

fn after(take game: Game, actions: [Action]) -> Game {
  for action in actions {
    game.act(action) catch reason { panic("a planned action was refused: {reason}") }
  }

  game
}

// Of plans that end equally well, the earlier one is chosen.
fn openings(game: Game) -> List<List<Action>> {
  var found: List<List<Action>> = [[]]
  for goal in instinct.goals(game) {
    found.push_unique(goal.trail.first_items(game.steps_left).map(spot => Action.grow(spot)))
  }

  found.append(shortcuts(game))
  for spot in game.dish.spots_where(cell => cell.is_tube_of(game.mover.rival())) {
    if game.refusal(:salt(spot)) is none { found.push([:salt(spot)]) }
  }

  found
}

// The runs of new tubes that would leave the fewest tubes fed, and so free the most.
fn shortcuts(game: Game) -> List<List<Action>> {
  var runs = List<List<Action>>()
  for spot in 0..area { add_runs(game, [], spot, edit runs) }

  fed_now = fed_count(game)
  var savers =
    runs.map(run => (fed_count(after(game, run)), run)).filter(((fed, _)) => fed < fed_now)
  savers.sort_by(((fed, _)) => fed)
  savers.first_items(shortcuts_to_try).map(((_, run)) => run)
}

// Adds each run of tubes that continues `so_far` at `spot`. `so_far` is already laid in `game`.
fn add_runs(game: Game, so_far: List<Action>, spot: Spot, edit runs: List<List<Action>>) {
  if game.dish.cells[spot] is not :agar or game.refusal(:grow(spot)) is not none { return }

  run = so_far + [:grow(spot)]
  runs.push(run)
  grown = after(game, [:grow(spot)])
  for direction in Direction.all {
    if neighbor(spot, direction) is some(next) { add_runs(grown, run, next, edit runs) }
  }
}

fn fed_count(game: Game) -> Int { game.dish.fed_region(game.mover).count(is_fed => is_fed) }
