// The computer's play. It tries each promising way to begin a move, plays the rest of the game by
// instinct for both molds, and keeps the move that ends best.
import ./game {
  Action, Game, actions_follow_on, hidden_oats_allow_the_same, last_salt_turn, turns_per_game,
}
import ./grid { Direction, Spot, area, neighbor }
import ./harvest
import ./instinct { Bias }
import ./pieces { tops_of_pieces }
import ./score { connected_food }

const shortcuts_to_try = 6

// The pieces of a mold share these, so that a reply is still quick when there are dozens of them.
const piece_goals_to_try = 48

// A way to begin a move, and how instinct is to go on from there until the game ends.
data Plan { opening: List<Action>, bias: Bias = Bias {} }

// What would come of a plan.
data Forecast {
  move: List<Action>,
  // Whether the move leaves the mold a flake or a new tube. That counts for more than the value,
  // since a mold that's losing can seem to lose no worse by dying.
  lives_on: Bool,
  value: Int,
}

// Returns a whole move for the mold whose move it is, which may be to do nothing. It can't use
// chance or a clock, so the same game always gets the same move. Nor can it see oats that haven't
// been shown.
pub fn choose_move(game: Game) -> List<Action> uses nothing {
  require not game.is_over()
  claim game.accepts(result)
  claim terminates

  move = best_move(game.as_shown())
  proof hidden_oats_allow_the_same(game, game.as_shown(), move)
  move
}

pub proof fn hidden_oats_never_change_its_move(game: Game, other: Game) {
  require not game.is_over(), game.looks_like(other)
  claim choose_move(game) == choose_move(other)
}

fn best_move(game: Game) -> List<Action> {
  proved require not game.is_over()
  claim game.accepts(result)

  forecasts = plans(game).map(plan => forecast_of(game, plan))
  best = forecasts.max_by(forecast => (forecast.lives_on, forecast.value))
  best?.move else panic("there's always the empty opening")
}

// All that's worth trying. The order matters, since of plans that end equally well, the earliest is
// chosen.
fn plans(game: Game) -> List<Plan> {
  proved require not game.is_over()
  claim every plan in result { game.accepts(plan.opening) }

  usual = plans_to_grow(game) + plans_to_let_go(game) + plans_to_salt(game)
  usual + shunning_adjacent_flakes(game, usual) + plans_for_each_piece(game)
}

fn plans_to_grow(game: Game) -> List<Plan> {
  proved require not game.is_over()
  claim every plan in result { game.accepts(plan.opening) }

  goals = instinct.goals(game)
  var openings = goals.map(goal => goal.first_steps(game))
  openings.push(harvest.best(game))

  // The empty opening leaves the whole move to instinct, and goes first. But with no goal that's a
  // pass, which has to end better than scoring now.
  openings.insert(if goals.is_empty() { openings.size } else { 0 }, [])
  (Set.of(openings).keys() + shortcuts(game)).map(opening => Plan { opening })
}

// Each shuns its flake, or instinct would take that straight back, since no other food is as near.
fn plans_to_let_go(game: Game) -> List<Plan> {
  claim every plan in result { game.accepts(plan.opening) }

  // A last flake feeds no tubes, so letting go of it would free none.
  flakes = game.dish.flakes(game.mover)
  if flakes.size < 2 { return [] }

  flakes
    .filter(flake => game.refusal(:let_go(flake)) is none)
    .map(flake => Plan { opening: [:let_go(flake)], bias: Bias { shunned: [flake] } })
}

fn plans_to_salt(game: Game) -> List<Plan> {
  claim every plan in result { game.accepts(plan.opening) }

  game.dish
    .spots_where(cell => cell.is_tube_of(game.mover.rival()))
    .filter(tube => game.refusal(:salt(tube)) is none)
    .map(tube => Plan { opening: [:salt(tube)] })
}

// The same plans again, leaving alone every free flake that's beside the mold. The planner doesn't
// remember what it let go of in earlier turns, and any of these might be such a flake.
fn shunning_adjacent_flakes(game: Game, usual: [Plan]) -> List<Plan> {
  adjacent = game.dish
    .spots_where(cell => cell is :flake(_, none))
    .filter(flake => game.dish.is_beside(game.mover, flake))
  if adjacent.is_empty() { return [] }

  usual.map(plan => {
    Plan { ..plan, bias: Bias { ..plan.bias, shunned: plan.bias.shunned + adjacent } }
  })
}

// Left to itself, instinct grows from the richest network that can raise the score with a single
// trail. Another piece may end better, given a few flakes and turns.
fn plans_for_each_piece(game: Game) -> List<Plan> {
  proved require not game.is_over()
  claim every plan in result { game.accepts(plan.opening) }

  tops = tops_of_pieces(game.dish, game.mover)
  if tops.size < 2 { return [] }

  var found = List<Plan>()
  for top in tops {
    goals = instinct.goals_from(game, [top]).sorted_by(goal => -goal.food_per_step())
    for goal in goals.first_items(piece_goals_to_try.ceil_div(tops.size)) {
      found.push(Plan { opening: goal.first_steps(game), bias: Bias { favored_trail: goal.trail } })
    }
  }

  found
}

// The runs of new tubes that would leave the fewest tubes fed, and so free the most.
fn shortcuts(game: Game) -> List<List<Action>> {
  claim every run in result { game.accepts(run) }

  var runs = List<List<Action>>()
  for spot in 0..area { add_runs(proof_only(game), game, [], spot, edit runs) }

  fed_now = fed_count(game)
  var savers =
    runs.map(run => (fed_count(after(copy game, run)), run)).filter(((fed, _)) => fed < fed_now)
  savers.sort_by(((fed, _)) => fed)
  savers.first_items(shortcuts_to_try).map(((_, run)) => run)
}

// Adds each run of tubes that continues `so_far` at `spot`. Laying `so_far` took `start` to `game`.
fn add_runs(
  start: ProofOnly<Game>,
  game: Game,
  so_far: List<Action>,
  spot: Spot,
  edit runs: List<List<Action>>,
) {
  proved require start.after_actions(so_far) is some(reached) and identical(game, reached)
  proved require every earlier in runs { start.accepts(earlier) }
  claim every found in runs { start.accepts(found) }
  decreases game.steps_left

  if game.dish.cells[spot] is not :agar or game.refusal(:grow(spot)) is not none { return }

  proof actions_follow_on(start, so_far, [:grow(spot)])
  run = so_far + [:grow(spot)]
  runs.push(run)
  grown = after(game, [:grow(spot)])
  for direction in Direction.all {
    if neighbor(spot, direction) is some(next) { add_runs(start, grown, run, next, edit runs) }
  }
}

fn fed_count(game: Game) -> Int { game.dish.fed_region(game.mover).count(is_fed => is_fed) }

fn forecast_of(game: Game, plan: Plan) -> Forecast {
  proved require not game.is_over() and game.accepts(plan.opening)
  claim game.accepts(result.move)

  (move, moved) = whole_move(game, plan)
  Forecast {
    move,
    lives_on: not moved.dish.flakes(game.mover).is_empty() or move.any(step => step is :grow(_)),
    value: value_of_ending(game, played_by_instinct(moved, plan.bias)),
  }
}

// The plan's opening with the steps that instinct adds to it, and the game that they leave.
fn whole_move(game: Game, plan: Plan) -> (List<Action>, Game) {
  proved require not game.is_over() and game.accepts(plan.opening)
  claim game.accepts(result.0)

  var moved = after(game, plan.opening)
  rest = instinct.use_up_move(edit moved, plan.bias)
  proof actions_follow_on(game, plan.opening, rest)
  (plan.opening + rest, moved)
}

// Ends the move, and plays the rest of the game. Only the mold that has just moved has the bias.
fn played_by_instinct(take game: Game, bias: Bias) -> Game {
  mold = game.mover
  game.end_move()
  while not game.is_over() {
    decreases (turns_per_game - game.turns_played, if game.mover is :player { 1 } else { 0 })

    _ = instinct.use_up_move(edit game, if game.mover == mold { bias } else { Bias {} })
    game.end_move()
  }

  game
}

// How good the ending looks to the mold whose move it is now.
fn value_of_ending(now: Game, ending: Game) -> Int {
  mold = now.mover
  lead = connected_food(ending.dish, mold) - connected_food(ending.dish, mold.rival())
  lead + worth_of_a_grain(now) * ending.grains_left(mold)
}

// Salt is saved until it seems to gain more than this much food. Instinct is poor at repairs, so an
// early cut looks better than it is.
fn worth_of_a_grain(game: Game) -> Int { max(last_salt_turn - game.turns_played, 0) }

fn after(take game: Game, actions: [Action]) -> Game {
  proved require game.accepts(actions)
  claim (old game).after_actions(actions) is some(next) and identical(result, next)

  game.play(actions)
  game
}
