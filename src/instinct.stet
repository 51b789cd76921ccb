// A quick, greedy way to play: always grow toward the most food for each step.
import ./dish { fresh_oat_food, turns_to_wither }
import ./game { Action, Game, actions_follow_on, steps_per_move, turns_per_game }
import ./grid { Spot }
import ./pieces
import ./score
import ./trails { Trails, can_grow_along, steps_are_accepted, tubes_needed }

// How a plan steers instinct. The default leaves it to itself.
pub data Bias {
  // Flakes that it won't take, even on the way to another.
  shunned: List<Spot> = [],
  // It goes on from what it has grown of this trail, for as long as that has food within reach.
  favored_trail: List<Spot> = [],
}

pub data Goal { trail: List<Spot>, food: Int }

pub fn Goal.food_per_step(self) -> F64 { F64(@food) / F64(@trail.size) }

pub spec fn Goal.is_within_reach(self, game: Game) -> Bool {
  @trail.size > 0
    and can_grow_along(game.dish, game.mover, @trail)
    and @trail.count(spot => game.dish.cells[spot] is :agar) <= game.dish.supply(game.mover)
}

// The steps toward the goal that fit in what's left of the move.
pub fn Goal.first_steps(self, game: Game) -> List<Action> {
  proved require not game.is_over() and @is_within_reach(game)
  claim game.accepts(result)

  proof steps_are_accepted(game, @trail, min(game.steps_left, @trail.size))
  @trail.first_items(game.steps_left).map(spot => Action.grow(spot))
}

// The food that the mover could add to its richest network. If that has nothing within reach, as
// when it's walled in, the next richest takes its place, but only for food that would raise the
// score. A mold with no flake goes for any food that its tubes can get to.
pub fn goals(game: Game) -> List<Goal> {
  claim every goal in result { goal.is_within_reach(game) }

  networks = pieces.networks(game.dish, game.mover)
  prizes = prizes_for(game, networks)
  if networks.is_empty() {
    // It has nothing to stay joined to, so the trail may wither behind it.
    return goals_along(game, Trails.from_body(game.dish, game.mover), prizes, turns_per_game)
  }

  to_beat = score.connected_food(game.dish, game.mover)
  for network in networks.sorted_by(candidate => -candidate.food) {
    trails = Trails.new(game.dish, game.mover, network.flakes)
    gains = prizes.filter(((_, food)) => network.food + food > to_beat)
    found = goals_along(game, trails, gains, turns_to_wither)
    if not found.is_empty() { return found }
  }

  []
}

// The food within reach of these parts of the mover, whether or not it would score.
pub fn goals_from(game: Game, parts: [Spot]) -> List<Goal> {
  proved require every part in parts { game.dish.cells[part].owner() == game.mover }
  claim every goal in result { goal.is_within_reach(game) }

  if parts.is_empty() { return [] }

  prizes = prizes_for(game, pieces.networks(game.dish, game.mover))
  goals_along(game, Trails.new(game.dish, game.mover, parts), prizes, turns_to_wither)
}

fn goals_along(game: Game, trails: Trails, prizes: [(Spot, Int)], max_turns: Size) -> List<Goal> {
  proved require identical(trails.search.dish, game.dish) and trails.search.mold == game.mover
  claim every goal in result { goal.is_within_reach(game) }

  prizes.filter_map(((spot, food)) => {
    trail = try trails.to(spot)
    if can_finish(game, trail, max_turns) { Goal { trail, food } } else { none }
  })
}

// Where there's food to be joined, and how much: the mover's own networks, open flakes, and spots
// where oats will land before a tube that's laid now would wither.
fn prizes_for(game: Game, networks: [pieces.Network]) -> List<(Spot, Int)> {
  var prizes = networks.map(network => (network.flakes[0], network.food))
  for spot in game.dish.spots_where(cell => cell is :flake(_, _)) {
    if game.dish.is_flake_open_to(game.mover, spot) {
      prizes.push((spot, game.dish.cells[spot].food()))
    }
  }

  if game.next_oats() is some(oats) and oats.turn - game.turns_played < turns_to_wither {
    for spot in oats.spots { prizes.push((spot, fresh_oat_food)) }
  }

  prizes
}

// Whether there are enough tubes, and time to finish within `max_turns` and before the game ends.
fn can_finish(game: Game, trail: [Spot], max_turns: Size) -> Bool {
  turns = min(max_turns, turns_per_game - game.turns_played)
  steps = game.steps_left + (turns - 1) * steps_per_move
  1 <= trail.size <= steps and tubes_needed(game.dish, trail) <= game.dish.supply(game.mover)
}

fn best_goal(game: Game, bias: Bias) -> Goal? {
  claim if result is some(goal) { goal.is_within_reach(game) }

  grown = bias.favored_trail.filter(spot => game.dish.cells[spot].owner() == game.mover)
  var options = goals_from(game, grown)
  if options.is_empty() { options = goals(game) }
  options.retain(goal => not goal.trail.any(spot => bias.shunned.has(spot)))
  options.max_by(goal => goal.food_per_step())
}

// Spends what's left of the move, and returns what it did.
pub fn use_up_move(edit game: Game, bias: Bias = Bias {}) -> List<Action> {
  proved require not game.is_over()
  claim (old game).after_actions(result) is some(after) and identical(game, after)

  var actions = List<Action>()
  while game.steps_left > 0 {
    decreases game.steps_left

    // Replaying the actions so far leads to this very game.
    invariant (old game).after_actions(actions) is some(after) and identical(game, after)

    goal = best_goal(game, bias) else break
    steps = goal.first_steps(game)
    proof actions_follow_on(old game, actions, steps)
    game.play(steps)
    actions.append(steps)
  }

  actions
}
