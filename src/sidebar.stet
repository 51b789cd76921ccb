// The column beside the dish: the clock and the standings, with any advice below them.
import extra/term_ui as ui
import extra/tui { Run, Style }
import ./advice
import ./app { App }
import ./caption
import ./dish { Mold, tubes_per_mold }
import ./drawing { fresh_oat_color, look_of }
import ./game { Game, grains_per_mold, turns_per_game }
import ./score { connected_food }
import ./trails { Aim }

pub const columns = 35

const muted = Style { dim: true }

pub fn show(app: App, aim: Aim) {
  ui.label("OATS FOR THE SLIME MOLD", style: Style { bold: true })
  ui.label("Dish {app.dish_number}", style: muted)
  show_clock(app.game)
  ui.label(oat_forecast(app.game), style: Style { color: fresh_oat_color })
  ui.label(oat_news(app), style: Style { color: fresh_oat_color, bold: true })
  for mold in Mold.all {
    show_standing(app.game, mold)
    ui.label("")
  }

  ui.text(headline(app.game), style: Style { bold: true })
  if app.game.is_over() { return }

  ui.text(advice.for_player(app.game))
  ui.spacer()
  ui.text(caption.note_on_trail(app.game.dish, aim), style: Style { color: :cyan, bold: true })
}

fn show_clock(game: Game) {
  ui.styled_text([
    Run { text: "Turn {game.turn()} of {turns_per_game}".pad_end(15) },
    Run { text: "▰".repeat(turns_per_game - game.turns_played), style: Style { color: :cyan } },
    Run { text: "▱".repeat(game.turns_played), style: muted },
  ])
}

fn oat_forecast(game: Game) -> Text {
  oats = game.next_oats() else return ""
  "»·« Oats land after turn {oats.turn}."
}

fn oat_news(app: App) -> Str {
  oats = app.last_oats else return ""
  match oats.spots.count(spot => app.game.dish.cells[spot] is :salt) {
    0 => "Fresh oats have landed."
    1 => "One oat landed, and one was lost."
    else => "Both oats were lost on salt."
  }
}

fn show_standing(game: Game, mold: Mold) {
  look = look_of(mold)
  name = if mold is :player { "You" } else { "Computer" }
  ui.label("{name.pad_end(9)}{connected_food(game.dish, mold)} food connected", style: Style {
    color: look.color,
    bold: true,
  })

  supply = game.dish.supply(mold)
  starving = game.dish.starving_tubes(mold).size
  fed = tubes_per_mold - supply - starving
  ui.styled_text([
    Run { text: look.line.repeat(fed), style: Style { color: look.color } },
    Run { text: look.bead.repeat(starving), style: Style { color: look.starving_color } },
    Run { text: "·".repeat(supply), style: muted },
  ])
  ui.label("{fed} fed, {starving} starving, {supply} in supply")

  grains = game.grains_left(mold)
  ui.label("Salt {"◆".repeat(grains)}{"◇".repeat(grains_per_mold - grains)}")
}

fn headline(game: Game) -> Text {
  match game.outcome() {
    some(:win(:player)) => "The dish has dried out.\nYou win!"
    some(:win(:computer)) => "The dish has dried out.\nThe computer wins."
    some(:draw) => "The dish has dried out.\nIt's a draw."
    none if game.steps_left == 0 => "Press Enter to end your turn."
    none => "Your move: {game.steps_left.with_noun("step", "steps")} left"
  }
}
