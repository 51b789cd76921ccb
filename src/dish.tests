import ./pictures { at, dish_of, picture_of }

fn Dish.starve_for(edit self, turns: Int) {
  for _ in 0..turns { @starve() }
}

test "the dish is round" {
  dish = Dish.new()
  expect dish.cells[0] == :glass and dish.cells[9] == :agar and dish.cells[center] == :agar
  expect dish.supply(:player) == 24 and dish.supply(:computer) == 24
}

test "both molds' unfed tubes wither in the third turn, and go back to their supplies" {
  var dish = dish_of(["PpP.CcC", "p.p.c.c", "ppp.ccc"])
  dish.starve_for(2)
  expect picture_of(dish, 7, 3) == ["PpP.CcC", "p.p.c.c", "ppp.ccc"]
  expect dish.supply(:player) == 18 and dish.supply(:computer) == 18

  dish.starve()
  expect picture_of(dish, 7, 3) == ["PpP.CcC", ".......", "......."]
  expect dish.supply(:player) == 23 and dish.supply(:computer) == 23
}

test "a starving tube recovers completely once it's fed" {
  var dish = dish_of(["Pp.P"])
  dish.starve_for(2)
  expect dish.cells[at(1, 0)] == :tube(:player, 2)

  dish.lay_tube(:player, at(2, 0))
  dish.starve()
  expect dish.cells[at(1, 0)] == :tube(:player, 0)
}

test "a route can't use the rival's tubes or flakes, or a free flake" {
  var dish = dish_of(["PpcpP", ".....", "PpCpP", ".....", "Pp2pP"])
  dish.starve_for(3)
  expect picture_of(dish, 5, 5) == ["P...P", ".....", "P.C.P", ".....", "P.2.P"]
}

test "salt sends a tube back to its owner, and brings the long way round back to life" {
  var dish = dish_of(["PpP", "p.p", "ppp"])
  dish.starve_for(2)
  dish.drop_salt(at(1, 0))
  expect dish.supply(:player) == 19 and dish.supply(:computer) == 24

  dish.starve_for(5)
  expect picture_of(dish, 3, 3) == ["P*P", "p.p", "ppp"]
}

test "a flake is open to a mold if it's free, or its rival has nothing beside it" {
  dish = dish_of(["2.C.Cc"])
  expect dish.is_flake_open_to(:player, at(0, 0))
  expect dish.is_flake_open_to(:player, at(2, 0))
  expect not dish.is_flake_open_to(:computer, at(2, 0))
  expect not dish.is_flake_open_to(:player, at(4, 0))
  expect not dish.is_flake_open_to(:player, at(1, 0))
}
