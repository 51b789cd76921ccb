// The page that explains the game.
import extra/term_ui as ui
import extra/tui { Style }
import ./dish { turns_to_wither }
import ./drawing { look_of }
import ./game { last_salt_turn, steps_per_move, turns_per_game }

pub fn show() {
  ui.column(gap: 1, padding: (2, 0), () => {
    ui.label("OATS FOR THE SLIME MOLD", style: Style { bold: true })
    section(
      "Eat",
      """
        You're the mold on the left. When the dish dries out after {turns_per_game} turns, the mold with more food in one connected network wins.
        """,
    )
    section(
      "Move",
      """
        Grow up to {steps_per_move} steps, or drop a grain of salt. A step lays a tube or takes an oat flake. Salt destroys a tube and blocks its spot, but not after turn {last_salt_turn}. A flake that's left with no tube can be stolen.
        """,
    )
    section(
      "Starve",
      """
        A tube is fed if it's on a shortest route between two of your flakes, and ties count. After {turns_to_wither} unfed turns it goes back to your supply. So take shortcuts, and spend the tubes elsewhere:
        """,
    )
    shortcut_example()
    section(
      "Rejoin",
      """
        If your mold is cut, point at a tube or flake of the lost piece and press Space. You grow to it from your main piece.
        """,
    )
    section(
      "Keys",
      """
        The arrows or h j k l point, and Tab jumps from flake to flake. Space grows toward the cursor and s salts it. Enter ends your turn. n starts a new dish, and r restarts this one.
        """,
    )
  })
}

fn section(title: Str, text: Str) {
  ui.row(() => {
    ui.label(title, style: Style { color: look_of(:player).color, bold: true }, width: :fixed(8))
    ui.text(text, width: :fill)
  })
}

fn shortcut_example() {
  style = Style { color: look_of(:player).color }
  ui.column(padding: (12, 0), style: style, () => {
    ui.label("1━━━━━┓         1─●─●─●         1")
    ui.label("      ┃    →    ┃     ●    →    ┃    7 tubes back")
    ui.label("1━━━━━┛         1─●─●─●         1")
  })
}
