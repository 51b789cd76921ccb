// A game in progress, and what the player can do to it. This knows nothing about the screen.
import ./dish { Dish }
import ./game { Action, Game, Landing, Refusal }
import ./grid { Direction, Spot, neighbor }
import ./pieces { is_main_flake }
import ./planner
import ./report
import ./setup
import ./trails { Aim, Trails, aim_at, is_best_join, taking_trail }

pub type App {
  pub readonly dish_number: u32,
  pub readonly game: Game,
  pub readonly cursor: Spot,
  // The game before each thing that the player has done in this turn.
  history: List<Game> = [],
  pub readonly last_reply: List<Action> = [],
  // That reply in words, or nothing before the first.
  pub readonly last_report: Text = "",
  // The oats that fell at the end of the last turn, including any that were lost.
  pub readonly last_oats: Landing? = none,
  // Why the player's last key did nothing, or only part of its job.
  pub readonly complaint: Text = "",
}
  // The computer replies within `end_turn`, so between calls it's always the player's move.
  claim @game.mover is :player

  // Undo can't go back past a reply of the computer's.
  claim every earlier in @history {
    earlier.mover is :player and earlier.turns_played == @game.turns_played
  }

  // No call skips a turn, loses an undo, or changes the game within a turn in a way that can't be
  // undone.
  claim every method except [undo] { @can_go_back_to(old self) or @is_a_turn_after(old self) }

pub fn App.new(dish_number: u32) -> App {
  dish = setup.numbered_dish(dish_number)
  App.on_dish(dish_number, dish, setup.oat_spots(dish, dish_number))
}

// The cursor starts on the player's first flake, so there has to be one.
pub fn App.on_dish(dish_number: u32, dish: Dish, take oat_spots: List<Spot> = []) -> App {
  App { dish_number, game: Game.new(dish, oat_spots), cursor: dish.flakes(:player)[0] }
}

pub fn App.move_cursor(edit self, direction: Direction) {
  @complaint.clear()
  if neighbor(@cursor, direction) is some(next) and @game.dish.cells[next] is not :glass {
    @cursor = next
  }
}

pub fn App.aim(self) -> Aim { aim_at(@game.dish, :player, @cursor) }

// The spots that the player would have to grow on to reach the cursor.
pub fn App.trail(self) -> List<Spot>? {
  claim every main: Spot {
    if is_main_flake(@game.dish, :player, main) and @game.dish.body(:player)[@cursor] {
      is_best_join(@game.dish, :player, main, @cursor, result)
    }
  }

  claim if @game.dish.is_flake_open_to(:player, @cursor) {
    result == taking_trail(@game.dish, :player, @cursor)
  }

  @aim().trail
}

// Moves the cursor through the flakes that the player could grow to, from the nearest outward.
pub fn App.point_at_next_flake(edit self) {
  dish = @game.dish
  trails = Trails.from_body(dish, :player)
  flakes = dish.spots_where(cell => cell is :flake(_, _) and cell.owner() != :player)
  by_distance = flakes.filter_map(spot => trails.to(spot).map(trail => (trail.size, spot))).sorted()
  if by_distance.is_empty() {
    return @complain("There are no flakes left that you can reach.")
  }

  next = if by_distance.find_where(((_, spot)) => spot == @cursor) is some(at) { at + 1 } else { 0 }
  @cursor = by_distance[next % by_distance.size].1
  @complaint.clear()
}

// Grows as far toward the cursor as this move and the supply allow.
pub fn App.grow(edit self) {
  claim @can_go_back_to(old self)

  trail = @trail() else return @complain("You can't get there.")
  if trail.is_empty() {
    return @complain("You're already there. Point somewhere else to grow.")
  }

  @act(trail.map(spot => Action.grow(spot)))
}

pub fn App.drop_salt(edit self) {
  claim @can_go_back_to(old self)
  claim @game == ((old @game).after_action(:salt(old @cursor)) else old @game)

  @act([:salt(@cursor)])
}

pub fn App.let_go(edit self) {
  claim @can_go_back_to(old self)
  claim @game == ((old @game).after_action(:let_go(old @cursor)) else old @game)

  @act([:let_go(@cursor)])
}

// Does the actions until one is refused, and says why it was.
fn App.act(edit self, actions: [Action]) {
  claim @can_go_back_to(old self)

  if @game.refusal(actions[0]) is some(reason) { return @complain(reason.message) }

  @complaint.clear()
  @history.push(@game)
  for done, action in actions {
    invariant @game.steps_left <= old @game.steps_left - done

    @game.act(action) catch Refusal(reason) { return @complain(reason.message) }
  }
}

fn App.complain(edit self, message: Str) { @complaint = message }

// Either nothing was done to `before`, or one more thing, which `undo` would take back.
spec fn App.can_go_back_to(self, before: App) -> Bool {
  @history == if @game == before.game { before.history } else { before.history + [before.game] }
}

spec fn App.is_a_turn_after(self, before: App) -> Bool {
  @game.turns_played == before.game.turns_played + 1 and @history.is_empty()
}

pub fn App.undo(edit self) {
  claim if (old @history).is_empty() {
    @game == old @game and @history.is_empty()
  } else {
    @history + [@game] == old @history
  }

  @game = @history.pop() else return @complain("There's nothing to undo in this turn.")
  @complaint.clear()
}

// Whether leaving now would throw away any play.
pub fn App.is_mid_game(self) -> Bool {
  not @game.is_over() and (@game.turns_played > 0 or not @history.is_empty())
}

// Passing has a key of its own, so that pressing Enter twice doesn't throw a turn away.
pub fn App.end_turn(edit self) {
  if @history.is_empty() {
    return @complain("You haven't moved yet. To do nothing, press p.")
  }

  @finish_turn()
}

pub fn App.pass(edit self) {
  if not @history.is_empty() {
    return @complain("You've already moved. Press Enter, or u to undo.")
  }

  @finish_turn()
}

fn App.finish_turn(edit self) {
  if @game.is_over() { return }

  @finish_turn_with(planner.choose_move(@game.after_move()))
}

// Tests call this to choose the computer's move for it.
pub fn App.finish_turn_with(edit self, reply: [Action]) {
  proved require not @game.is_over() and @game.after_move().accepts(reply)

  @game = @game.after_move()
  @last_reply = reply
  @last_report = report.of_move(@game.dish, reply)
  @game.play(reply)
  @last_oats = @game.oats_due()
  @game.end_move()
  @history.clear()
  @complaint.clear()
}
