import ./pictures { at, dish_of }

test "a mold scores the food in the flakes that it has joined" {
  var dish = dish_of(["Pp3p2", ".....", "CcC.."])
  dish.take_flake(:player, at(2, 0))
  expect connected_food(dish, :player) == 4 and connected_food(dish, :computer) == 2
}

test "a flake by itself scores nothing, however rich it is" {
  var dish = dish_of(["5p.PpP", "......", "Cc.cC."])
  dish.take_flake(:player, at(0, 0))
  expect connected_food(dish, :player) == 2 and connected_food(dish, :computer) == 0
}

test "a mold that's cut in two scores the richer part" {
  var dish = dish_of(["PpPpPpPp4"])
  dish.take_flake(:player, at(8, 0))
  expect connected_food(dish, :player) == 8

  dish.drop_salt(at(5, 0))
  expect connected_food(dish, :player) == 5
}

test "an empty dish scores nothing" { expect connected_food(Dish.new(), :player) == 0 }

test "starving never parts two flakes" (patch: [u8; 24]) {
  kinds = ["p", "p", "p", "p", "P", ".", "c", "C"]
  rows = patch.chunks(6).map(row => row.map(kind => kinds[kind % 8]).join(""))
  var dish = dish_of(rows.map(row => row[..]))
  before = Mold.all.map(mold => networks(dish, mold))
  for _ in 0..4 {
    dish.starve()
    expect Mold.all.map(mold => networks(dish, mold)) == before
  }
}
