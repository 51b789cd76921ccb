import ./grid { steps_between }
import ./pictures { at, dish_of }
import ./scrambles { patch_dish, scrambled_dish }
import ./trails { Trails }

test "a mold scores the food in the flakes that it has joined" {
  dish = dish_of(["Pp③p2", ".....", "CcC.."])
  expect connected_food(dish, :player) == 4 and connected_food(dish, :computer) == 2
}

test "a flake by itself scores nothing, however rich it is" {
  dish = dish_of(["⑤p.PpP", "......", "Cc.cC."])
  expect connected_food(dish, :player) == 2 and connected_food(dish, :computer) == 0
}

test "a mold that's cut in two scores the richer part" {
  var dish = dish_of(["PpPpPpPp④"])
  expect connected_food(dish, :player) == 8

  dish.drop_salt(at(5, 0))
  expect connected_food(dish, :player) == 5
}

test "an empty dish scores nothing" { expect connected_food(Dish.new(), :player) == 0 }

test "starving never parts two flakes" (choices: [u8; 24]) {
  var dish = patch_dish(choices, "ppppP.cC", columns: 6)
  before = Mold.all.map(mold => networks(dish, mold))
  for _ in 0..4 {
    dish.starve()
    expect Mold.all.map(mold => networks(dish, mold)) == before
  }
}

// Merges the labels of touching spots until nothing changes, and adds up each label's flakes. It
// counts the trail's spots as the mold's too.
fn food_by_labeling(dish: Dish, mold: Mold, trail: [Spot] = []) -> Int {
  spots = dish.spots_where(cell => cell.owner() == mold) + trail
  var labels = copy spots
  for _ in spots {
    for i, a in spots {
      for j, b in spots {
        if steps_between(a, b) == 1 { labels[i] = min(labels[i], labels[j]) }
      }
    }
  }

  var best = 0
  for label in labels {
    var foods = List<Int>()
    for i, spot in spots {
      if labels[i] == label and dish.cells[spot] is :flake(food, _) { foods.push(food) }
    }

    if foods.size >= 2 { best = max(best, foods.sum()) }
  }

  best
}

test "the score agrees with a plain model" (choices: [u8; 24]) {
  dish = patch_dish(choices, "ppP④.ccC", columns: 6)
  for mold in Mold.all {
    expect connected_food(dish, mold) == food_by_labeling(dish, mold)
  }
}

test "the score agrees with the plain model on whole dishes" (seed: u32) {
  dish = scrambled_dish(seed)
  for mold in Mold.all {
    expect connected_food(dish, mold) == food_by_labeling(dish, mold)
  }
}

test "whether a trail to a flake would raise the score agrees with the plain model" (
  seed: u32,
  mold: Mold,
) {
  dish = scrambled_dish(seed)
  trails = Trails.from_body(dish, mold)
  before = food_by_labeling(dish, mold)
  for flake in dish.spots_where(cell => cell is :flake(_, _)) {
    trail = trails.to(flake) else continue
    expect would_rise(dish, mold, trail) == (food_by_labeling(dish, mold, trail) > before)
  }
}

test "of those dishes, many have a mold with several networks that could score" {
  dishes = List.filled_by(40, seed => scrambled_dish(u32(seed)))
  mold = each(Mold.all)
  expect dishes.count(dish => networks(dish, mold).count(network => network.flakes.size >= 2) >= 2)
    >= 10
}

test "the richest network scores, and not the one with the most flakes" {
  dish = dish_of(["PPP.CCC", ".......", "P③..C❹."])
  expect connected_food(dish, :player) == 4 and connected_food(dish, :computer) == 5
}
