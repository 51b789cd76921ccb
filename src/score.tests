import ./grid { steps_between }
import ./pictures { at, dish_of }
import ./scrambles { scrambled_dish }
import ./trails { Trails }

test "a mold scores the food in the flakes that it has joined" {
  var dish = dish_of(["Pp3p2", ".....", "CcC.."])
  dish.take_flake(:player, at(2, 0))
  expect connected_food(dish, :player) == 4 and connected_food(dish, :computer) == 2
}

test "a flake by itself scores nothing, however rich it is" {
  var dish = dish_of(["5p.PpP", "......", "Cc.cC."])
  dish.take_flake(:player, at(0, 0))
  expect connected_food(dish, :player) == 2 and connected_food(dish, :computer) == 0
}

test "a mold that's cut in two scores the richer part" {
  var dish = dish_of(["PpPpPpPp4"])
  dish.take_flake(:player, at(8, 0))
  expect connected_food(dish, :player) == 8

  dish.drop_salt(at(5, 0))
  expect connected_food(dish, :player) == 5
}

test "an empty dish scores nothing" { expect connected_food(Dish.new(), :player) == 0 }

test "starving never parts two flakes" (patch: [u8; 24]) {
  kinds = ["p", "p", "p", "p", "P", ".", "c", "C"]
  rows = patch.chunks(6).map(row => row.map(kind => kinds[kind % 8]).join(""))
  var dish = dish_of(rows.map(row => row[..]))
  before = Mold.all.map(mold => networks(dish, mold))
  for _ in 0..4 {
    dish.starve()
    expect Mold.all.map(mold => networks(dish, mold)) == before
  }
}

// Merges the labels of touching spots until nothing changes, and adds up each label's flakes. It
// counts the trail's spots as the mold's too.
fn food_by_labeling(dish: Dish, mold: Mold, trail: [Spot] = []) -> Int {
  spots = dish.spots_where(cell => cell.owner() == mold) + trail
  var labels = copy spots
  for _ in spots {
    for i, a in spots {
      for j, b in spots {
        if steps_between(a, b) == 1 { labels[i] = min(labels[i], labels[j]) }
      }
    }
  }

  var best = 0
  for label in labels {
    var foods = List<Int>()
    for i, spot in spots {
      if labels[i] == label and dish.cells[spot] is :flake(food, _) { foods.push(food) }
    }

    if foods.size >= 2 { best = max(best, foods.sum()) }
  }

  best
}

test "the score agrees with a plain model" (patch: [u8; 24]) {
  kinds = ["p", "p", "P", "4", ".", "c", "c", "C"]
  rows = patch.chunks(6).map(row => row.map(kind => kinds[kind % 8]).join(""))
  var dish = dish_of(rows.map(row => row[..]))
  for spot in dish.spots_where(cell => cell is :flake(_, none)) { dish.take_flake(:player, spot) }
  for mold in Mold.all {
    expect connected_food(dish, mold) == food_by_labeling(dish, mold)
  }
}

test "the score agrees with the plain model on whole dishes" (seed: u32) {
  dish = scrambled_dish(seed)
  for mold in Mold.all {
    expect connected_food(dish, mold) == food_by_labeling(dish, mold)
  }
}

test "whether a trail to a flake would raise the score agrees with the plain model" (
  seed: u32,
  mold: Mold,
) {
  dish = scrambled_dish(seed)
  trails = Trails.from_body(dish, mold)
  before = food_by_labeling(dish, mold)
  for flake in dish.spots_where(cell => cell is :flake(_, _)) {
    trail = trails.to(flake) else continue
    expect would_rise(dish, mold, trail) == (food_by_labeling(dish, mold, trail) > before)
  }
}

test "of those dishes, many have a mold with several networks that could score" {
  dishes = List.filled_by(40, seed => scrambled_dish(u32(seed)))
  mold = each(Mold.all)
  expect dishes.count(dish => networks(dish, mold).count(network => network.flakes.size >= 2) >= 2)
    >= 10
}

test "the richest network scores, and not the one with the most flakes" {
  var dish = dish_of(["PPP.CCC", ".......", "P3..C4."])
  dish.take_flake(:player, at(1, 2))
  dish.take_flake(:computer, at(5, 2))
  expect connected_food(dish, :player) == 4 and connected_food(dish, :computer) == 5
}

test "the main piece scores, or else has the richest flake, and of equals is highest and leftmost" {
  (top, bottom, column, row) = each(
    ("5p..PP", "......", 4, 0),
    ("PPP...", "..P3..", 2, 2),
    ("Pppp.2", "3.....", 0, 2),
    ("....P2", "PPP...", 4, 0),
    ("P2.PPP", "......", 0, 0),
    ("....3.", "3ppppp", 4, 0),
    ("p.....", ".2.2pp", 1, 2),
  )
  var dish = dish_of([top, "", bottom])
  for spot in dish.spots_where(cell => cell is :flake(_, none)) { dish.take_flake(:player, spot) }
  expect main_flake(dish, :player) == at(column, row)
}

test "a mold with no flake has no main piece" {
  expect main_flake(dish_of(["pp.p.CC"]), :player) is none
}
