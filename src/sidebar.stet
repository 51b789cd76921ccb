// The text beside and below the dish: the standings, and what's under the cursor.
import extra/term_ui as ui
import extra/tui { Run, Style }
import ./app { App }
import ./dish { Dish, Hunger, Mold, tubes_per_mold, turns_to_wither }
import ./drawing { fresh_oat_color, look_of }
import ./game { Game, grains_per_mold, last_salt_turn, steps_per_move, turns_per_game }
import ./grid { Spot }
import ./price
import ./score { connected_food }

pub const columns = 35

const muted = Style { dim: true }

pub fn show(app: App) {
  ui.label("OATS FOR THE SLIME MOLD", style: Style { bold: true })
  ui.label("Dish {app.dish_number}", style: muted)
  show_clock(app.game)
  ui.label(oat_forecast(app.game), style: Style { color: fresh_oat_color })
  ui.label(oat_news(app), style: Style { color: fresh_oat_color, bold: true })
  for mold in Mold.all {
    show_standing(app.game, mold)
    ui.label("")
  }

  ui.text(headline(app.game), style: Style { bold: true })
  if app.game.is_over() { return }

  ui.text(advice(app))
  ui.spacer()
  ui.text(note_on_trail(app), style: Style { color: :cyan, bold: true })
}

fn show_clock(game: Game) {
  turn = min(game.turns_played + 1, turns_per_game)
  ui.styled_text([
    Run { text: "Turn {turn} of {turns_per_game}".pad_end(15) },
    Run { text: "▰".repeat(turns_per_game - game.turns_played), style: Style { color: :cyan } },
    Run { text: "▱".repeat(game.turns_played), style: muted },
  ])
}

fn oat_forecast(game: Game) -> Text {
  oats = game.next_oats() else return ""
  "»·« Oats land after turn {oats.turn}."
}

fn oat_news(app: App) -> Str {
  oats = app.last_oats else return ""
  match oats.spots.count(spot => app.game.dish.cells[spot] is :salt) {
    0 => "Fresh oats have landed."
    1 => "One oat landed, and one was lost."
    else => "Both oats were lost on salt."
  }
}

fn show_standing(game: Game, mold: Mold) {
  look = look_of(mold)
  name = if mold is :player { "You" } else { "Computer" }
  ui.label("{name.pad_end(9)}{connected_food(game.dish, mold)} food connected", style: Style {
    color: look.color,
    bold: true,
  })

  supply = game.dish.supply(mold)
  starving = game.dish.starving_tubes(mold).size
  fed = tubes_per_mold - supply - starving
  ui.styled_text([
    Run { text: look.line.repeat(fed), style: Style { color: look.color } },
    Run { text: look.bead.repeat(starving), style: Style { color: look.starving_color } },
    Run { text: "·".repeat(supply), style: muted },
  ])
  ui.label("{fed} fed, {starving} starving, {supply} in supply")

  grains = game.grains_left(mold)
  ui.label("Salt {"◆".repeat(grains)}{"◇".repeat(grains_per_mold - grains)}")
}

fn headline(game: Game) -> Text {
  match game.outcome() {
    some(:win(:player)) => "The dish has dried out.\nYou win!"
    some(:win(:computer)) => "The dish has dried out.\nThe computer wins."
    some(:draw) => "The dish has dried out.\nIt's a draw."
    none if game.steps_left == 0 => "Press Enter to end your turn."
    none => "Your move: {game.steps_left.with_noun("step", "steps")} left"
  }
}

// The most pressing thing that the player may not have noticed.
fn advice(app: App) -> Text {
  dish = app.game.dish
  if not dish.body(:player).has(true) { return "Your mold has died, and can't grow again." }
  if dish.flakes(:player).is_empty() {
    return "You have no flake. Take one before your tubes wither."
  }

  withering = dish.starving_tubes(:player)
    .count(spot => { dish.cells[spot] == :tube(:player, turns_to_wither - 1) })
  if withering > 0 {
    return "{withering} of your tubes will wither at the end of this turn."
  }

  has_salt = can_still_salt(app.game)
  if has_salt and app.game.turns_played + 1 == last_salt_turn {
    return "This is the last turn for salt."
  }

  if score.networks(dish, :player).size > 1 {
    return "Your mold is in pieces. Only the richest with two or more flakes scores."
  }

  if should_free_tubes(app.game) {
    way = way_to_free_tubes(dish.supply(:player) > 0, has_salt)
    return "Tubes are short. {way} would starve some back."
  }

  if app.game.turns_played == 0 and app.game.steps_left > 0 {
    "Aim at an oat flake with Tab or the arrows, and press Space to grow."
  } else {
    ""
  }
}

// Salt takes a whole move, so once the player has moved, the next chance is in the next turn.
fn can_still_salt(game: Game) -> Bool {
  turn = game.turns_played + 1
  next_chance = if game.steps_left == steps_per_move { turn } else { turn + 1 }
  game.grains_left(:player) > 0 and next_chance <= last_salt_turn
}

// Tubes are short and none are on their way back, but any that starved now could still be used.
fn should_free_tubes(game: Game) -> Bool {
  game.dish.supply(:player) < steps_per_move
    and game.dish.starving_tubes(:player).is_empty()
    and game.turns_played + turns_to_wither < turns_per_game
}

// A mold whose tubes are all fed has flakes, so it can always let go.
table way_to_free_tubes(has_tubes: Bool, has_salt: Bool) -> Str {
  true  | true  => "A shortcut, letting go (x), or salt on a branch of yours"
  true  | false => "A shortcut, or letting go of a flake (x),"
  false | true  => "Letting go (x), or salt on a branch of yours,"
  false | false => "Letting go of a flake (x)"
}

pub fn describe_cursor(app: App) -> Text {
  if app.game.next_oats() is some(oats) and oats.spots.has(app.cursor) {
    "Oats land here after turn {oats.turn}. {describe_marked_spot(app, oats.turn)}"
  } else {
    describe_spot(app)
  }
}

// This shares its line with the oats, so it's brief.
fn describe_marked_spot(app: App, landing_turn: Size) -> Text {
  dish = app.game.dish
  match dish.cells[app.cursor] {
    :salt => "They'll be lost on this salt."
    :tube(mold, _) if dish.fed_region(mold)[app.cursor] => "{whose(mold)} tube is fed."
    :tube(mold, hunger) if app.game.turns_played + turns_to_wither - hunger > landing_turn =>
      "{whose(mold)} tube is starving, but will last."
    :tube(mold, hunger) if hunger == turns_to_wither - 1 =>
      "{whose(mold)} tube withers this turn unless fed."
    :tube(mold, hunger) => "{whose(mold)} tube withers {deadline(hunger)} unless fed."
    :glass | :agar | :flake(_, _) => describe_spot(app)
  }
}

fn describe_spot(app: App) -> Text {
  dish = app.game.dish
  match dish.cells[app.cursor] {
    :glass => "Glass."
    :salt => "Salt. Nothing will grow here."
    :agar => "Bare agar, {distance(app)}."
    :flake(food, none) => "A free flake with {food} food, {distance(app)}."
    :flake(food, some(:computer)) if dish.is_flake_open_to(:player, app.cursor) =>
      "You can steal this flake with {food} food, {distance(app)}."
    :flake(food, some(:computer)) => "The computer's flake, with {food} food."
    :flake(food, some(:player)) if dish.flakes(:player).size == 1 =>
      "Your last flake, with {food} food. With no flake, your whole mold withers away."
    :flake(food, some(:player)) => "Your flake, with {food} food. {price_tag(dish, app.cursor)}"
    :tube(mold, _) if dish.fed_region(mold)[app.cursor] =>
      "{whose(mold)} tube. It's on a shortest route, so it's fed."
    :tube(mold, hunger) => "{whose(mold)} tube. Unless it's fed, it withers {deadline(hunger)}."
  }
}

// What there's no room for on the line that describes the cursor. It has two rows of the sidebar.
fn note_on_trail(app: App) -> Text {
  dish = app.game.dish
  cell = dish.cells[app.cursor]
  if cell.owner() == :player {
    trail = app.trail() else return "This piece is out of reach."
    if not trail.is_empty() {
      return "This piece is cut off.\nIt's {length(dish, trail)} away."
    }
  } else if cell is :flake(_, _) and app.trail() is some(trail) {
    if not score.would_rise(dish, :player, trail) { return "This trail wouldn't raise your score." }
  }

  ""
}

fn price_tag(dish: Dish, flake: Spot) -> Text {
  cost = price.of_letting_go(dish, :player, flake)
  "Letting go costs {cost.food} food and starves {cost.tubes.with_noun("tube", "tubes")}."
}

fn whose(mold: Mold) -> Str {
  if mold is :player { "Your" } else { "The computer's" }
}

fn distance(app: App) -> Text {
  trail = app.trail() else return "out of your reach"
  "{length(app.game.dish, trail)} away"
}

fn length(dish: Dish, trail: [Spot]) -> Text {
  tubes = trail.count(spot => dish.cells[spot] is :agar)
  "{trail.size.with_noun("step", "steps")} and {tubes.with_noun("tube", "tubes")}"
}

fn deadline(hunger: Hunger) -> Text {
  turns = turns_to_wither - hunger
  if turns == 1 { "at the end of this turn" } else { "in {turns} turns" }
}
