// Turns, and what a mold may do in one. The player moves, then the computer, and then both starve.
// After some turns, fresh oats land.
part proofs/game

import ./dish { Cell, Dish, Mold }
import ./grid { Spot, opposite }
import ./score { connected_food }

pub const turns_per_game = 15
pub const steps_per_move = 3
pub const grains_per_mold = 3

// No salt can be dropped after this turn, so that there's time to repair any cut.
pub const last_salt_turn = turns_per_game - 3

// Fresh oats land just after the starving that ends each of these turns.
pub const oat_turns: [Size; 3] = [5, 8, 11]

pub data Landing { turn: Size, spots: [Spot; 2] }

// A move is up to `steps_per_move` of `grow` and `let_go`, or one `salt`.
pub type Action = grow(Spot) | let_go(Spot) | salt(Spot)

pub fn Action.spot(self) -> Spot {
  match self {
    :grow(spot) | :let_go(spot) | :salt(spot) => spot
  }
}

pub table Refusal | message: Str {
  game_over       | "The dish has dried out."
  move_used_up    | "Your move is used up."
  occupied        | "There's no room to grow there."
  flake_held      | "That flake is already held."
  out_of_reach    | "That isn't beside your mold."
  out_of_tubes    | "You're out of tubes."
  not_own_flake   | "You can only let go of your own flake."
  already_growing | "Salt takes a whole move."
  out_of_salt     | "You're out of salt."
  too_dry         | "The dish is too dry for salt."
  cannot_salt     | "Salt only goes on bare agar or a tube."
}

pub type Outcome = win(Mold) | draw

pub type Game {
  pub readonly dish: Dish,
  pub readonly turns_played: Size = 0,
  pub readonly mover: Mold = :player,
  pub readonly steps_left: Size = steps_per_move,
  grains: [Size; 2] = [grains_per_mold; 2],
  // One spot of each pair of oats that has yet to land, in order. Only the first has been shown.
  oat_spots: List<Spot>,
}
  claim @turns_played <= turns_per_game and @steps_left <= steps_per_move
  claim @grains[0] <= grains_per_mold and @grains[1] <= grains_per_mold

pub fn Game.new(take dish: Dish, take oat_spots: List<Spot> = []) -> Game {
  Game { dish, oat_spots }
}

pub fn Game.is_over(self) -> Bool { @turns_played >= turns_per_game }

// The turn that's being played, counted from 1, or the last one once the game is over.
pub fn Game.turn(self) -> Size {
  if @is_over() { turns_per_game } else { @turns_played + 1 }
}

fn Game.is_too_dry_for_salt(self) -> Bool { @turns_played >= last_salt_turn }

pub fn Game.grains_left(self, mold: Mold) -> Size { @grains[Int(mold)] }

// The fresh oats that both molds have been shown, or none if no more will land.
pub fn Game.next_oats(self) -> Landing? {
  claim (result is none) == (@turns_played >= 11 or @oat_spots.is_empty())
  claim if result is some(oats) {
    oats.turn == (if @turns_played < 5 { 5 } else if @turns_played < 8 { 8 } else { 11 })
      and oats.spots[0] + oats.spots[1] == 360
  }

  turn = try oat_turns.first_where(turn => turn > @turns_played)
  spot = try @oat_spots.first()
  Landing { turn, spots: [spot, opposite(spot)] }
}

// The turn after which oats will land on the spot, or none if it isn't marked.
pub fn Game.landing_turn(self, spot: Spot) -> Size? {
  oats = try @next_oats()
  if oats.spots.has(spot) { oats.turn } else { none }
}

pub fn Game.is_marked(self, spot: Spot) -> Bool { @landing_turn(spot) is not none }

// The game as the molds know it, with no oats to come after those that have been shown.
pub fn Game.as_shown(self) -> Game {
  Game { ..self, oat_spots: if @next_oats() is some(oats) { [oats.spots[0]] } else { [] } }
}

// Whether two games differ in nothing but oats that haven't been shown.
pub spec fn Game.looks_like(self, other: Game) -> Bool {
  identical(Game { ..self, oat_spots: other.oat_spots }, other)
    and @next_oats() == other.next_oats()
}

// The oats that will land at the end of this turn.
pub fn Game.oats_due(self) -> Landing? {
  oats = try @next_oats()
  if oats.turn == @turn() { oats } else { none }
}

// Returns why the mold whose move it is can't do this, or none if it can.
pub fn Game.refusal(self, action: Action) -> Refusal? {
  if @is_over() { return :game_over }
  if @steps_left == 0 { return :move_used_up }

  match action {
    :grow(spot) => @growth_refusal(spot)
    :let_go(spot) => if @dish.cells[spot].is_flake_of(@mover) { none } else { :not_own_flake }
    :salt(spot) => @salt_refusal(spot)
  }
}

fn Game.growth_refusal(self, spot: Spot) -> Refusal? {
  match @dish.cells[spot] {
    :agar => if @dish.supply(@mover) == 0 { return :out_of_tubes }
    :flake(_, _) => if not @dish.is_flake_open_to(@mover, spot) { return :flake_held }
    :glass | :salt | :tube(_, _) => return :occupied
  }

  if @dish.is_beside(@mover, spot) { none } else { :out_of_reach }
}

fn Game.salt_refusal(self, spot: Spot) -> Refusal? {
  if @grains_left(@mover) == 0 { return :out_of_salt }
  if @is_too_dry_for_salt() { return :too_dry }
  if @steps_left < steps_per_move { return :already_growing }
  if @dish.can_salt(spot) { none } else { :cannot_salt }
}

// The rules for a move, for `act` to be checked against.
spec fn Game.allows(self, action: Action) -> Bool {
  mold = @mover
  match action {
    :grow(spot) => @turns_played < turns_per_game
      and @steps_left > 0
      and @dish.is_beside(mold, spot)
      and match @dish.cells[spot] {
        :agar => @dish.supply(mold) > 0
        :flake(_, none) => true
        :flake(_, some(owner)) => owner != mold and not @dish.is_beside(owner, spot)
        else => false
      }
    :let_go(spot) => @turns_played < turns_per_game
      and @steps_left > 0
      and @dish.cells[spot] is :flake(_, some(owner))
      and owner == mold
    :salt(spot) => @turns_played < last_salt_turn
      and @steps_left == steps_per_move
      and @grains_left(mold) > 0
      and @dish.cells[spot] is :agar | :tube(_, _)
  }
}

pub fn Game.act(edit self, action: Action) {
  claim succeeds == (old self).allows(action)
  claim if fails { self == old self }
  claim @mover == old @mover and @turns_played == old @turns_played
  claim identical(@oat_spots, old @oat_spots)
  claim every spot: Spot {
    spot == action.spot() or @dish.cells[spot] == old @dish.cells[spot]
  }

  claim @grains_left(@mover.rival()) == (old self).grains_left(@mover.rival())
  claim if succeeds and action is :grow(_) {
    @steps_left == old @steps_left - 1 and @grains == old @grains
  }

  // A flake only changes hands, and a new tube starts with no hunger.
  claim if succeeds and action is :grow(spot) {
    match old @dish.cells[spot] {
      :flake(food, _) => @dish.cells[spot] == :flake(food, @mover)
      else => @dish.cells[spot] == :tube(@mover, 0)
    }
  }

  // Letting go frees the flake with the same food, for one step and nothing else.
  claim if succeeds and action is :let_go(spot) {
    @dish.cells[spot] is :flake(food, none)
      and food == (old @dish.cells[spot]).food()
      and @steps_left == old @steps_left - 1
      and @grains == old @grains
      and every mold: Mold { @dish.supply(mold) == (old @dish).supply(mold) }
  }

  claim if succeeds and action is :salt(spot) {
    @dish.cells[spot] is :salt
      and @steps_left == 0
      and @grains_left(@mover) == (old self).grains_left(@mover) - 1
  }

  if @refusal(action) is some(reason) { fail reason }

  match action {
    :grow(spot) => {
      if @dish.cells[spot] is :agar {
        @dish.lay_tube(@mover, spot)
      } else {
        @dish.take_flake(@mover, spot)
      }

      @steps_left -= 1
    }
    :let_go(spot) => {
      @dish.free_flake(spot)
      @steps_left -= 1
    }
    :salt(spot) => {
      @dish.drop_salt(spot)
      @grains[Int(@mover)] -= 1
      @steps_left = 0
    }
  }
}

// How many of the trail's steps the mover could take now, before one is refused.
pub fn Game.steps_along(self, trail: [Spot]) -> Size {
  var trial = copy self
  for steps, spot in trail {
    trial.act(:grow(spot)) catch Refusal(_) { return steps }
  }

  trail.size
}

// This is `act` for claims, which can't change a game. It returns none if the action is refused.
pub fn Game.after_action(self, action: Action) -> Game? {
  claim never panics
  claim terminates

  var next = copy self
  next.act(action) catch Refusal(_) { return none }
  next
}

// The game once `act` has taken each action in turn, or none if it refuses any.
pub spec fn Game.after_actions(self, actions: [Action]) -> Game? {
  claim if result is some(after) {
    after.mover == @mover
      and after.turns_played == @turns_played
      and after.steps_left <= @steps_left - actions.size
  }

  decreases actions.size

  first = actions.first() else return self
  next = @after_action(first) else return none
  next.after_actions(actions[1..])
}

pub spec fn Game.accepts(self, actions: [Action]) -> Bool { @after_actions(actions) is not none }

// Takes actions that the caller has proved to be allowed.
pub fn Game.play(edit self, actions: [Action]) {
  proved require @accepts(actions)
  claim never panics
  claim (old self).after_actions(actions) is some(after) and identical(self, after)

  for at, action in actions {
    invariant identical(@after_actions(actions[at..]), (old self).after_actions(actions))

    @act(action) catch reason { panic("a planned action was refused: {reason}") }
  }
}

// What the end of this turn leaves on a spot.
spec fn Game.cell_after_turn(self, spot: Spot) -> Cell {
  starved = @dish.cell_after_starving(spot)
  if @next_oats() is some(oats) and oats.turn == @turns_played + 1 and oats.spots.has(spot) {
    starved.under_oats()
  } else {
    starved
  }
}

// A mold may end its move early, or without doing anything.
pub fn Game.end_move(edit self) {
  require not @is_over()
  claim @mover != old @mover and @steps_left == steps_per_move and @grains == old @grains
  claim if old @mover is :player { @dish == old @dish and @turns_played == old @turns_played }
  claim if old @mover is :computer {
    @turns_played == old @turns_played + 1
      and every spot: Spot { @dish.cells[spot] == (old self).cell_after_turn(spot) }
  }

  // The marks stay where they are, with the same date, until the turn that they name has ended.
  claim if (old self).next_oats() is some(oats) and oats.turn > @turns_played {
    @next_oats() == oats
  }

  if @mover is :computer {
    @dish.starve()
    if @oats_due() is some(oats) {
      for spot in oats.spots { @dish.land_oats(spot) }
      _ = @oat_spots.remove(0)
    }

    @turns_played += 1
  }

  @mover = @mover.rival()
  @steps_left = steps_per_move
}

pub fn Game.after_move(self) -> Game {
  require not @is_over()

  var next = copy self
  next.end_move()
  next
}

// Returns none until the dish has dried out.
pub fn Game.outcome(self) -> Outcome? {
  claim (result is none) == (@turns_played < turns_per_game)
  claim if result is some(ending) {
    every mold: Mold {
      (ending == :win(mold)) == (connected_food(@dish, mold) > connected_food(@dish, mold.rival()))
    }
  }

  if not @is_over() { return none }

  lead = connected_food(@dish, :player) - connected_food(@dish, :computer)
  if lead > 0 { :win(:player) } else if lead < 0 { :win(:computer) } else { :draw }
}
