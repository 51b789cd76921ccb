// The two pages that explain the game.
import extra/term_ui as ui
import extra/tui { Style }
import ./dish { fresh_oat_food, turns_to_wither }
import ./drawing { look_of }
import ./game { last_salt_turn, oat_turns, steps_per_move, turns_per_game }

pub type Page = basics | moving_on

pub fn Page.other(self) -> Page {
  if self is :basics { :moving_on } else { :basics }
}

pub fn show(page: Page) {
  ui.column(gap: 1, padding: (2, 0), () => {
    ui.label("OATS FOR THE SLIME MOLD, page {Int(page) + 1} of {Page.all.size}", style: Style {
      bold: true,
    })

    match page {
      :basics => show_basics()
      :moving_on => show_moving_on()
    }
  })
}

fn show_basics() {
  section(
    "Eat",
    """
      You're the mold on the left. When the dish dries out after {turns_per_game} turns, the mold with more food in one connected network wins.
      """,
  )
  section(
    "Move",
    """
      Grow up to {steps_per_move} steps, or drop a grain of salt. A step lays a tube or takes an oat flake. Salt destroys a tube and blocks its spot, but not after turn {last_salt_turn}. A flake that's left with no tube can be stolen.
      """,
  )
  section(
    "Starve",
    """
      A tube is fed if it's on a shortest route between two of your flakes, and ties count. After {turns_to_wither} unfed turns it goes back to your supply. So take shortcuts, and spend the tubes elsewhere:
      """,
  )
  shortcut_example()
  section(
    "Rejoin",
    """
      If your mold is cut, point at a tube or flake of the lost piece and press Space. You grow to it from your main piece.
      """,
  )
  section(
    "Keys",
    """
      The arrows or h j k l point, and Tab jumps from flake to flake. Space grows toward the cursor, s salts it and x lets go of a flake. Enter ends your turn. n starts a new dish, and r restarts this one.
      """,
  )
}

fn show_moving_on() {
  section(
    "Let go",
    """
      Point at a flake of yours and press x. That takes one step and no tube. The flake is free at once, so it no longer scores or carries a route, and either mold may take it. The tubes that it kept fed starve as usual, and then you can spend them on richer food.
      """,
  )
  section(
    "Price",
    """
      Pointing at your flake shows what letting go would cost: how much your score would fall, and how many fed tubes would starve.
      """,
  )
  section(
    "Oats",
    """
      Just after the starving that ends turns {oat_turns[0]}, {oat_turns[1]} and {oat_turns[2]}, two fresh flakes with {fresh_oat_food} food each land on opposite spots. The next two spots are marked »·«, or \{·} under the cursor. The computer sees no more of them than you do.
      """,
  )
  section(
    "Landing",
    """
      On bare agar, the flake is free. On a tube, fed or not, it belongs to that tube's mold, and the tube goes back to its supply. But a tube that withers in that turn is gone first. On salt, it's lost.
      """,
  )
  section(
    "Dishes",
    """
      ] goes to the dish whose number is one higher, and [ to the one that's one lower. In the middle of a game, they ask first.
      """,
  )
}

fn section(title: Str, text: Str) {
  ui.row(() => {
    ui.label(title, style: Style { color: look_of(:player).color, bold: true }, width: :fixed(8))
    ui.text(text, width: :fill)
  })
}

fn shortcut_example() {
  style = Style { color: look_of(:player).color }
  ui.column(padding: (12, 0), style: style, () => {
    ui.label("1━━━━━┓         1─●─●─●         1")
    ui.label("      ┃    →    ┃     ●    →    ┃    7 tubes back")
    ui.label("1━━━━━┛         1─●─●─●         1")
  })
}
