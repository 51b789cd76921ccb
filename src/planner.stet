// The computer's play. It tries each promising way to begin a move, plays the rest of the game by
// instinct for both molds, and keeps the move that ends best.
import ./game {
  Action, Game, actions_follow_on, hidden_oats_allow_the_same, last_salt_turn, turns_per_game,
}
import ./grid { Direction, Spot, area, neighbor }
import ./harvest
import ./instinct
import ./score { connected_food }

const shortcuts_to_try = 6

// The pieces of a mold share these, so that a reply is still quick when there are dozens of them.
const piece_goals_to_try = 48

// Returns a whole move for the mold whose move it is, which may be to do nothing. It can't use
// chance or a clock, so the same game always gets the same move. Nor can it see oats that haven't
// been shown.
pub fn choose_move(game: Game) -> List<Action> uses nothing {
  require not game.is_over()
  claim game.accepts(result)
  claim terminates

  move = best_move(game.as_shown())
  proof hidden_oats_allow_the_same(game, game.as_shown(), move)
  move
}

pub proof fn hidden_oats_never_change_its_move(game: Game, other: Game) {
  require not game.is_over(), game.looks_like(other)
  claim choose_move(game) == choose_move(other)
}

fn best_move(game: Game) -> List<Action> {
  proved require not game.is_over()
  claim game.accepts(result)

  starts = openings(game)
  var plans = starts.map(opening => plan_from(game, opening, []))

  // A flake that was let go in an earlier turn is still beside the mold until its tubes wither.
  nearby = game.dish
    .spots_where(cell => cell is :flake(_, none))
    .filter(spot => game.dish.is_beside(game.mover, spot))
  if not nearby.is_empty() {
    plans.append(starts.map(opening => plan_from(game, opening, nearby)))
  }

  plans.append(plans_for_each_piece(game))
  best =
    plans.max_by(plan => (plan.lives_on, plan.value)) else panic("there's always the empty opening")
  best.actions
}

data Plan {
  actions: List<Action>,
  // Whether it leaves the mold a flake or a new tube. That counts for more than the value, since a
  // mold that's losing can seem to lose no worse by dying.
  lives_on: Bool,
  value: Int,
}

// Instinct keeps to the richest piece, but another may overtake it, given a few flakes and turns.
fn plans_for_each_piece(game: Game) -> List<Plan> {
  proved require not game.is_over()
  claim every plan in result { game.accepts(plan.actions) }

  tops = game.dish.tops_of_pieces(game.mover)
  if tops.size < 2 { return [] }

  var plans = List<Plan>()
  for top in tops {
    goals = instinct.goals_from(game, [top]).sorted_by(goal => -goal.food_per_step())
    for goal in goals.first_items(piece_goals_to_try.ceil_div(tops.size)) {
      plans.push(plan_from(game, goal.first_steps(game), [], roots: goal.trail))
    }
  }

  plans
}

fn plan_from(
  game: Game,
  opening: List<Action>,
  passed_over: List<Spot>,
  roots: [Spot] = [],
) -> Plan {
  proved require not game.is_over() and game.accepts(opening)
  claim game.accepts(result.actions)

  mold = game.mover
  var future = after(game, opening)

  // Instinct would take back a flake that's just been let go, since no other food is as near.
  shunned = if opening is [:let_go(flake)] { passed_over + [flake] } else { passed_over }
  rest = instinct.use_up_move(edit future, shunned, roots)
  proof actions_follow_on(game, opening, rest)
  actions = opening + rest
  lives_on = not future.dish.flakes(mold).is_empty() or actions.any(action => action is :grow(_))
  future.end_move()
  while not future.is_over() {
    decreases (turns_per_game - future.turns_played, if future.mover is :player { 1 } else { 0 })

    if future.mover == mold {
      _ = instinct.use_up_move(edit future, shunned, roots)
    } else {
      _ = instinct.use_up_move(edit future)
    }

    future.end_move()
  }

  lead = connected_food(future.dish, mold) - connected_food(future.dish, mold.rival())
  Plan { actions, lives_on, value: lead + worth_of_a_grain(game) * future.grains_left(mold) }
}

// Salt is saved until it seems to gain more than this much food. Instinct is poor at repairs, so an
// early cut looks better than it is.
fn worth_of_a_grain(game: Game) -> Int { max(last_salt_turn - game.turns_played, 0) }

fn after(take game: Game, actions: [Action]) -> Game {
  proved require game.accepts(actions)
  claim (old game).after_actions(actions) is some(next) and identical(result, next)

  game.play(actions)
  game
}

// Of plans that end equally well, the earlier one is chosen.
fn openings(game: Game) -> List<List<Action>> {
  proved require not game.is_over()
  claim every opening in result { game.accepts(opening) }

  goals = instinct.goals(game)
  richest = harvest.best(game)

  // With no goal, the empty opening is a pass, which has to end better than scoring now.
  var found: List<List<Action>> = if goals.is_empty() { [richest] } else { [] }
  found.push_unique([])
  for goal in goals { found.push_unique(goal.first_steps(game)) }

  found.push_unique(richest)
  found.append(shortcuts(game))

  // A last flake feeds no tubes, so letting go of it would free none.
  flakes = game.dish.flakes(game.mover)
  for flake in flakes {
    if flakes.size > 1 and game.refusal(:let_go(flake)) is none { found.push([:let_go(flake)]) }
  }

  for spot in game.dish.spots_where(cell => cell.is_tube_of(game.mover.rival())) {
    if game.refusal(:salt(spot)) is none { found.push([:salt(spot)]) }
  }

  found
}

// The runs of new tubes that would leave the fewest tubes fed, and so free the most.
fn shortcuts(game: Game) -> List<List<Action>> {
  claim every run in result { game.accepts(run) }

  var runs = List<List<Action>>()
  for spot in 0..area { add_runs(proof_only(game), game, [], spot, edit runs) }

  fed_now = fed_count(game)
  var savers =
    runs.map(run => (fed_count(after(copy game, run)), run)).filter(((fed, _)) => fed < fed_now)
  savers.sort_by(((fed, _)) => fed)
  savers.first_items(shortcuts_to_try).map(((_, run)) => run)
}

// Adds each run of tubes that continues `so_far` at `spot`. Laying `so_far` took `start` to `game`.
fn add_runs(
  start: ProofOnly<Game>,
  game: Game,
  so_far: List<Action>,
  spot: Spot,
  edit runs: List<List<Action>>,
) {
  proved require start.after_actions(so_far) is some(reached) and identical(game, reached)
  proved require every earlier in runs { start.accepts(earlier) }
  claim every found in runs { start.accepts(found) }
  decreases game.steps_left

  if game.dish.cells[spot] is not :agar or game.refusal(:grow(spot)) is not none { return }

  proof actions_follow_on(start, so_far, [:grow(spot)])
  run = so_far + [:grow(spot)]
  runs.push(run)
  grown = after(game, [:grow(spot)])
  for direction in Direction.all {
    if neighbor(spot, direction) is some(next) { add_runs(start, grown, run, next, edit runs) }
  }
}

fn fed_count(game: Game) -> Int { game.dish.fed_region(game.mover).count(is_fed => is_fed) }
