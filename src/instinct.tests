import ./game { game_in_turn, pass_until }
import ./pictures { at, dish_of, picture_of }

fn after_move(picture: [Str], turn: Size = 1) -> List<Text> {
  var game = game_in_turn(dish_of(picture), turn)
  _ = use_up_move(edit game)
  picture_of(game.dish, picture[0].size, picture.size)
}

test "it goes for the most food for each step" {
  expect after_move(["1.P..4"]) == ["1.Ppp④"]
  expect after_move(["3.P...4"]) == ["③pPp..4"]
}

test "it repairs a cut" {
  expect after_move(["...*.", "PpP*P", "....."]) == ["...*.", "PpP*P", "..ppp"]
}

test "it doesn't start a trail that would wither before it's finished" {
  expect after_move(["P........5"]) == ["Pppp.....5"]
  expect after_move(["P.........5"]) == ["P.........5"]
}

test "in the last turn, it takes what it can reach" {
  expect after_move(["1..P...5"], turn: 15) == ["PppP...5"]
}

test "a mold with nothing left does nothing" { expect after_move(["C.2"]) == ["C.2"] }

test "it lays a tube where oats will land, once that tube would last until they do" {
  var game = Game.new(dish_of(["P.."]), [at(2, 0)])
  turn = each(1..=5)
  pass_until(edit game, turn)
  expect use_up_move(edit game) == if turn < 4 { [] } else { [:grow(at(1, 0)), :grow(at(2, 0))] }
}
