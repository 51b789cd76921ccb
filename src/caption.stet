// What's under the cursor, in words.
import ./app { App }
import ./dish { Dish, Hunger, Mold, turns_to_live }
import ./game { Game }
import ./grid { Spot }
import ./price
import ./score
import ./trails { Aim, tubes_needed }

// The line below the dish.
pub fn of_cursor(app: App, aim: Aim) -> Text {
  if app.game.landing_turn(app.cursor) is some(turn) {
    "Oats land here after turn {turn}. {describe_spot(app, aim)}"
  } else {
    describe_spot(app, aim)
  }
}

fn describe_spot(app: App, aim: Aim) -> Text {
  dish = app.game.dish
  is_marked = app.game.is_marked(app.cursor)
  match dish.cells[app.cursor] {
    :glass => "Glass."
    :salt if is_marked => "They'll be lost on this salt."
    :salt => "Salt. Nothing will grow here."
    :agar => "Bare agar, {distance(dish, aim)}."
    :flake(food, none) => "A free flake with {food} food, {distance(dish, aim)}."
    :flake(food, some(:computer)) if dish.is_flake_open_to(:player, app.cursor) =>
      "You can steal this flake with {food} food, {distance(dish, aim)}."
    :flake(food, some(:computer)) => "The computer's flake, with {food} food."
    :flake(food, some(:player)) if dish.flakes(:player).size == 1 =>
      "Your last flake, with {food} food. With no flake, your whole mold withers away."
    :flake(food, some(:player)) => "Your flake, with {food} food. {price_tag(dish, app.cursor)}"
    :tube(mold, hunger) => {
      state = tube_state(app.game, app.cursor, mold, hunger)
      "{whose(mold)} {describe_tube(state, is_marked)}"
    }
  }
}

type TubeState = fed | lasting_until_oats | withering_now | withering_in(turns: Size)

fn tube_state(game: Game, spot: Spot, mold: Mold, hunger: Hunger) -> TubeState {
  if game.dish.fed_region(mold)[spot] { return :fed }

  turns = turns_to_live(hunger)
  if game.landing_turn(spot) is some(landing) and game.turns_played + turns > landing {
    return :lasting_until_oats
  }

  if turns == 1 { :withering_now } else { :withering_in(turns) }
}

// A marked spot shares its line with the oats, so its words are brief.
fn describe_tube(state: TubeState, is_marked: Bool) -> Text {
  match state {
    :fed if is_marked => "tube is fed."
    :fed => "tube. It's on a shortest route, so it's fed."
    :lasting_until_oats => "tube is starving, but will last."
    :withering_now if is_marked => "tube withers this turn unless fed."
    :withering_now => "tube. Unless it's fed, it withers at the end of this turn."
    :withering_in(turns) if is_marked => "tube withers in {turns} turns unless fed."
    :withering_in(turns) => "tube. Unless it's fed, it withers in {turns} turns."
  }
}

// What there's no room for on the line that describes the cursor. It has two rows of the sidebar.
pub fn note_on_trail(dish: Dish, aim: Aim) -> Text {
  match (aim.purpose, aim.trail) {
    (:rejoining, none) => "This piece is out of reach."
    (:rejoining, some(trail)) if not trail.is_empty() =>
      "This piece is cut off.\nIt's {length(dish, trail)} away."
    (:taking, some(trail)) if not score.would_rise(dish, :player, trail) =>
      "This trail wouldn't raise your score."
    else => ""
  }
}

fn price_tag(dish: Dish, flake: Spot) -> Text {
  cost = price.of_letting_go(dish, :player, flake)
  "Letting go costs {cost.food} food and starves {cost.tubes.with_noun("tube", "tubes")}."
}

fn whose(mold: Mold) -> Str {
  if mold is :player { "Your" } else { "The computer's" }
}

fn distance(dish: Dish, aim: Aim) -> Text {
  trail = aim.trail else return "out of your reach"
  "{length(dish, trail)} away"
}

fn length(dish: Dish, trail: [Spot]) -> Text {
  tubes = tubes_needed(dish, trail)
  "{trail.size.with_noun("step", "steps")} and {tubes.with_noun("tube", "tubes")}"
}
