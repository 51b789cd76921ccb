import colors { ColorSupport }
import ./game { pass_until }
import ./pictures { at, dish_of }

// Returns the part of the drawing that shows the picture.
fn drawn(picture: [Str], marks: Marks = Marks {}, oats: List<Spot> = []) -> List<Text> {
  lines = draw(Game.new(dish_of(picture), oats), marks).text().lines().map(line => line.char_list())
  (left, top) = position(at(0, 0))
  lines[top..top + picture.size].map(line => {
    line[left - 1..left + 2 * picture[0].size].map(char => "{char}").join("")
  })
}

test "fed tubes join up, in each mold's own lines" {
  expect drawn(["Ppp.Ccc", "..p...c", "Ppp..Cc"]) == [
    " 1 ━━┓ ·═1═══╗ ",
    " · · ┃ · · · ║ ",
    " 1 ━━┛ · ·═1═╝ ",
  ]
}

test "starving tubes are beads" {
  expect drawn(["PpP.Cc", "ppp..c"]) == [" 1 ━ 1 ·═1═○ ", " ●─●─● · · ○ "]
}

test "it shows free flakes, salt, the trail and the cursor" {
  marks = Marks { cursor: at(2, 0), trail: [at(1, 0), at(2, 0)] }
  expect drawn(["P...*.3"], marks) == [" 1 +[+]· ◆ ·(3)"]
}

test "the next oats are marked without hiding a tube, a trail or salt, and later ones aren't" {
  (column, expected) = each(
    (1, " 1»━«1 ● + · ◆ ·"),
    (3, " 1 ━ 1»●«+ · ◆ ·"),
    (4, " 1 ━ 1 ●»+«· ◆ ·"),
    (5, " 1 ━ 1 ● +»·«◆ ·"),
    (6, " 1 ━ 1 ● + ·»◆«·"),
  )
  expect drawn(["PpPp..*."], Marks { trail: [at(4, 0)] }, [at(column, 0), at(7, 0)])
    == ["{expected} "]
}

test "a marked spot can still be told from others under the cursor" {
  expect drawn(["P.."], Marks { cursor: at(1, 0), trail: [at(1, 0)] }, [at(1, 0)]) == [` 1{+}· `]
  expect drawn(["P.."], Marks { cursor: at(2, 0) }, [at(1, 0)]) == [" 1»·[·]"]
}

test "a tube turns red in its last turn" {
  var game = Game.new(dish_of(["Pp"]))
  for turn in 1..=3 {
    pass_until(edit game, turn)
    bead = draw(game, Marks {}).runs().flat_map(row => row.filter(run => run.text.contains("●")))
    expect (bead[0].style.color == withering_color) == (turn == 3)
  }
}

// The parts of the molds' flakes, which are all that's drawn in reverse, each with its color.
fn held_flakes(picture: [Str], reply: List<Action>) -> List<(Text, Color)> {
  runs = draw(Game.new(dish_of(picture)), Marks { reply }).runs()
  runs.flat_map(row => row.filter(run => run.style.reverse)).map(run => (run.text, run.style.color))
}

test "a flake that's marked as just taken still shows its food and its owner" {
  pink = look_of(:computer).color
  expect held_flakes(["C"], [:grow(at(0, 0))]) == [("═", pink), ("1", bright), ("═", pink)]
}

test "a flake that the player has stolen back isn't marked as the computer's move" {
  expect held_flakes(["P"], [:grow(at(0, 0))]) == [(" 1 ", look_of(:player).color)]
}

// What's left of a spot on a terminal with no colors.
fn without_color(frame: Frame, spot: Spot) -> (Char, Style) {
  (column, row) = position(spot)
  frame.runs()[row]
    .flat_map(run => {
      run.text.char_list()
        .map(char => (char, Style { ..run.style, color: :usual, background: :usual }))
    })[column]
}

test "marks that have the same shape differ in more than color" {
  var game = Game.new(dish_of(["P....", "", "CcCcC", "", "**", "", "Pp"]))
  pass_until(edit game, turn: 3)
  game.act(:grow(at(2, 6)))
  marks = Marks {
    trail: [at(1, 0), at(2, 0), at(3, 0)],
    reply: [:grow(at(3, 2)), :grow(at(4, 2)), :salt(at(1, 4))],
  }

  (first, second) = each(
    (at(2, 0), at(3, 0)),
    (at(1, 2), at(3, 2)),
    (at(2, 2), at(4, 2)),
    (at(0, 4), at(1, 4)),
    (at(1, 6), at(2, 6)),
  )
  frame = draw(game, marks)
  expect without_color(frame, first).0 == without_color(frame, second).0
  expect without_color(frame, first).1 != without_color(frame, second).1
}

// The text as a terminal with this palette shows it, in the nearest colors that it has.
fn as_shown(run: tui.Run, palette: ColorSupport) -> tui.Run {
  var terminal = tui.Pane.new(columns, 1, 0)
  _ = terminal.push(tui.format_runs([run], palette))
  terminal.frame(0).runs()[0][0]
}

test "with 16 colors, the yellow mold isn't on yellow agar in the last turn" {
  var game = Game.new(dish_of(["PpP"]))
  pass_until(edit game, turn: 15)
  tubes = draw(game, Marks {}).runs().flat_map(row => row.filter(run => run.text.contains("━")))
  expect as_shown(tubes[0], :ansi16).style.background is not :yellow | :numbered(3)
}

fn is_dark(color: Color) -> Bool {
  match color {
    :black | :numbered(0) | :numbered(16) => true
    :numbered(number) => 232 <= number <= 237  // the darkest grays
    :rgb(red, green, blue) => red < 64 and green < 64 and blue < 64
    else => false
  }
}

test "in every turn and with every palette, the dish is light marks on dark agar" {
  palette = each(ColorSupport.ansi16, :ansi256, :true_color)
  var game = Game.new(dish_of(["PpPp.CcCc", "*.3......"]), [at(0, 4), at(2, 4), at(4, 4)])
  marks = Marks { cursor: at(0, 2), trail: [at(1, 1)], reply: [:grow(at(6, 0)), :grow(at(7, 0))] }
  loop {
    for row in draw(game, marks).runs() {
      for run in row.filter(part => part.style.background is not :usual) {
        style = as_shown(run, palette).style
        expect is_dark(style.background) and not is_dark(style.color)
      }
    }

    if game.is_over() { break }
    game.end_move()
  }
}
