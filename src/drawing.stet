// Draws the dish. Each spot takes one character, with another between it and the next, which makes
// the dish look round and leaves room for a tube to join up sideways.
import extra/tui { Color, Frame, Style }
import ./dish { Dish, Hunger, Mold, turns_to_live }
import ./game { Action, Game, turns_per_game }
import ./grid { Direction, Spot, area, column_of, neighbor, row_of }
import ./routes

// These include the rim.
pub const columns = 2 * grid.width + 5
pub const rows = grid.width + 2

// Each mold has its own lines and beads, so that they can be told apart without color.
pub data Look {
  color: Color,
  starving_color: Color,
  // The line for each set of neighbors: 1 for up, 2 for down, 4 for left and 8 for right.
  joints: [Str; 16],
  line: Str,
  bead: Str,
  flake_edge: Str,
}

pub table look_of(mold: Mold) -> Look {
  :player   => Look {
    color: :numbered(220),
    starving_color: :numbered(172),
    joints: ["╋", "┃", "┃", "┃", "━", "┛", "┓", "┫", "━", "┗", "┏", "┣", "━", "┻", "┳", "╋"],
    line: "━",
    bead: "●",
    flake_edge: " ",
  }
  :computer => Look {
    color: :numbered(213),
    starving_color: :numbered(134),
    joints: ["╬", "║", "║", "║", "═", "╝", "╗", "╣", "═", "╚", "╔", "╠", "═", "╩", "╦", "╬"],
    line: "═",
    bead: "○",
    flake_edge: "═",
  }
}

const free_flake_color: Color = :numbered(230)
pub const fresh_oat_color: Color = :numbered(120)
const withering_color: Color = :numbered(196)
const reply_salt_color: Color = :numbered(196)
const bright: Color = :numbered(231)
const rim_color: Color = :numbered(67)
const faint: Color = :numbered(242)

// What's drawn over the dish to help the player.
pub data Marks {
  cursor: Spot? = none,
  // Where the player would grow to reach the cursor.
  trail: List<Spot> = [],
  // What the computer has just done.
  reply: List<Action> = [],
}

type Painter { frame: Frame, agar: Color }

pub fn draw(game: Game, marks: Marks) -> Frame {
  var painter = Painter { frame: Frame.new((columns, rows)), agar: agar_color(game.turns_played) }
  painter.draw_agar(game.dish)
  steps_now = game.steps_along(marks.trail)
  for step, spot in marks.trail {
    style = if step < steps_now {
      Style { color: look_of(:player).color, bold: true }
    } else {
      Style { color: faint }
    }

    painter.put_styled(spot, 0, "+", style)
  }

  for mold in Mold.all { painter.draw_tubes(game.dish, mold, marks.reply) }
  painter.draw_flakes_and_salt(game.dish, marks.reply)

  // These go on each side of a spot, so that they don't hide what's on it.
  if game.next_oats() is some(oats) {
    for spot in oats.spots { painter.enclose(spot, "»", "«", fresh_oat_color) }
  }

  // The cursor covers that mark, so it changes its shape there.
  if marks.cursor is some(spot) {
    (left, right) = if game.is_marked(spot) { (`{`, `}`) } else { ("[", "]") }
    painter.enclose(spot, left, right, bright)
  }

  painter.frame
}

// The agar fades from a wet green to a dry brown. Both are grayish, since a terminal with 16 colors
// rounds a stronger tint to a bright color, and not to black.
fn agar_color(turns_played: Size) -> Color {
  dryness = 100 * turns_played / turns_per_game
  :rgb(u8(18 + dryness * 30 / 100), 38, u8(38 - dryness * 12 / 100))
}

fn position(spot: Spot) -> (Int, Int) { (2 * column_of(spot) + 3, row_of(spot) + 1) }

// `offset` is the number of characters to the right of the spot.
fn Painter.put(edit self, spot: Spot, offset: Int, text: Str, color: Color) {
  @put_styled(spot, offset, text, Style { color })
}

fn Painter.put_styled(edit self, spot: Spot, offset: Int, text: Str, style: Style) {
  (column, row) = position(spot)
  @frame.put(column + offset, row, text, Style { ..style, background: @agar })
}

fn Painter.enclose(edit self, spot: Spot, left: Str, right: Str, color: Color) {
  @put(spot, -1, left, color)
  @put(spot, 1, right, color)
}

fn Painter.draw_agar(edit self, dish: Dish) {
  inside = dish.spots_where(cell => cell is not :glass)

  // The rim is what's left of a slightly larger disk once the agar is drawn on top.
  for spot in inside {
    (column, row) = position(spot)
    @frame.put(column - 3, row, "░░░░░░░", Style { color: rim_color })
    for edge in [row - 1, row + 1] {
      @frame.put(column - 1, edge, "░░░", Style { color: rim_color })
    }
  }

  for spot in inside { @put(spot, -1, " · ", faint) }
}

// A tube is drawn as starving as soon as it's off the shortest routes, so that the player can see
// what a move will do before ending the turn.
fn Painter.draw_tubes(edit self, dish: Dish, mold: Mold, reply: [Action]) {
  look = look_of(mold)
  body = dish.body(mold)
  fed = dish.fed_region(mold)
  for spot in 0..area {
    :tube(owner, hunger) = dish.cells[spot] else continue
    if owner != mold { continue }

    (glyph, style) = if fed[spot] {
      (look.joints[joint_index(fed, spot)], Style { color: look.color })
    } else {
      (look.bead, starving_style(look, hunger))
    }

    is_in_reply = reply.has(:grow(spot))
    @put_styled(spot, 0, glyph, if is_in_reply { highlighted(style, bright) } else { style })
    if neighbor(spot, :right) is some(next) and body[next] {
      if fed[spot] and fed[next] {
        @put(spot, 1, look.line, look.color)
      } else {
        @put(spot, 1, "─", look.starving_color)
      }
    }
  }
}

fn starving_style(look: Look, hunger: Hunger) -> Style {
  if turns_to_live(hunger) == 1 {
    Style { color: withering_color, bold: true }
  } else {
    Style { color: look.starving_color }
  }
}

// The computer's latest move is underlined, so that it shows without color too.
fn highlighted(style: Style, color: Color) -> Style { Style { ..style, color, underline: true } }

fn joint_index(fed: routes.Region, spot: Spot) -> Int {
  Direction.all.sum(direction => {
    if neighbor(spot, direction) is some(next) and fed[next] { 1 << Int(direction) } else { 0 }
  })
}

fn Painter.draw_flakes_and_salt(edit self, dish: Dish, reply: [Action]) {
  for spot, cell in dish.cells {
    match cell {
      :salt if reply.has(:salt(spot)) =>
        @put_styled(spot, 0, "◆", highlighted(Style {}, reply_salt_color))
      :salt => @put(spot, 0, "◆", bright)
      :flake(food, none) => @put(spot, -1, "({food})", free_flake_color)
      :flake(food, some(mold)) => {
        look = look_of(mold)
        style = Style { color: look.color, reverse: true, bold: true }
        @put_styled(spot, -1, "{look.flake_edge}{food}{look.flake_edge}", style)

        // The edges keep the owner's color. The player may have stolen the flake since.
        if mold is :computer and reply.has(:grow(spot)) {
          @put_styled(spot, 0, "{food}", highlighted(style, bright))
        }
      }
      :glass | :agar | :tube(_, _) => {}
    }
  }
}
