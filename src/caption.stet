// What's under the cursor, in words.
import ./app { App }
import ./dish { Dish, Hunger, Mold, turns_to_wither }
import ./grid { Spot }
import ./price
import ./score

// The line below the dish.
pub fn of_cursor(app: App) -> Text {
  if app.game.next_oats() is some(oats) and oats.spots.has(app.cursor) {
    "Oats land here after turn {oats.turn}. {describe_marked_spot(app, oats.turn)}"
  } else {
    describe_spot(app)
  }
}

// This shares its line with the oats, so it's brief.
fn describe_marked_spot(app: App, landing_turn: Size) -> Text {
  dish = app.game.dish
  match dish.cells[app.cursor] {
    :salt => "They'll be lost on this salt."
    :tube(mold, _) if dish.fed_region(mold)[app.cursor] => "{whose(mold)} tube is fed."
    :tube(mold, hunger) if app.game.turns_played + turns_to_wither - hunger > landing_turn =>
      "{whose(mold)} tube is starving, but will last."
    :tube(mold, hunger) if hunger == turns_to_wither - 1 =>
      "{whose(mold)} tube withers this turn unless fed."
    :tube(mold, hunger) => "{whose(mold)} tube withers {deadline(hunger)} unless fed."
    :glass | :agar | :flake(_, _) => describe_spot(app)
  }
}

fn describe_spot(app: App) -> Text {
  dish = app.game.dish
  match dish.cells[app.cursor] {
    :glass => "Glass."
    :salt => "Salt. Nothing will grow here."
    :agar => "Bare agar, {distance(app)}."
    :flake(food, none) => "A free flake with {food} food, {distance(app)}."
    :flake(food, some(:computer)) if dish.is_flake_open_to(:player, app.cursor) =>
      "You can steal this flake with {food} food, {distance(app)}."
    :flake(food, some(:computer)) => "The computer's flake, with {food} food."
    :flake(food, some(:player)) if dish.flakes(:player).size == 1 =>
      "Your last flake, with {food} food. With no flake, your whole mold withers away."
    :flake(food, some(:player)) => "Your flake, with {food} food. {price_tag(dish, app.cursor)}"
    :tube(mold, _) if dish.fed_region(mold)[app.cursor] =>
      "{whose(mold)} tube. It's on a shortest route, so it's fed."
    :tube(mold, hunger) => "{whose(mold)} tube. Unless it's fed, it withers {deadline(hunger)}."
  }
}

// What there's no room for on the line that describes the cursor. It has two rows of the sidebar.
pub fn note_on_trail(app: App) -> Text {
  dish = app.game.dish
  cell = dish.cells[app.cursor]
  if cell.owner() == :player {
    trail = app.trail() else return "This piece is out of reach."
    if not trail.is_empty() {
      return "This piece is cut off.\nIt's {length(dish, trail)} away."
    }
  } else if cell is :flake(_, _) and app.trail() is some(trail) {
    if not score.would_rise(dish, :player, trail) { return "This trail wouldn't raise your score." }
  }

  ""
}

fn price_tag(dish: Dish, flake: Spot) -> Text {
  cost = price.of_letting_go(dish, :player, flake)
  "Letting go costs {cost.food} food and starves {cost.tubes.with_noun("tube", "tubes")}."
}

fn whose(mold: Mold) -> Str {
  if mold is :player { "Your" } else { "The computer's" }
}

fn distance(app: App) -> Text {
  trail = app.trail() else return "out of your reach"
  "{length(app.game.dish, trail)} away"
}

fn length(dish: Dish, trail: [Spot]) -> Text {
  tubes = trail.count(spot => dish.cells[spot] is :agar)
  "{trail.size.with_noun("step", "steps")} and {tubes.with_noun("tube", "tubes")}"
}

fn deadline(hunger: Hunger) -> Text {
  turns = turns_to_wither - hunger
  if turns == 1 { "at the end of this turn" } else { "in {turns} turns" }
}
