import ./dish { Cell }
import ./grid { area }
import ./score { connected_food }

fn with_sides_swapped(cell: Cell) -> Cell {
  match cell {
    :tube(mold, hunger) => :tube(mold.rival(), hunger)
    :flake(food, some(mold)) => :flake(food, mold.rival())
    else => cell
  }
}

test "a dish is the same for both molds" (number: u32) {
  dish = numbered_dish(number)
  for spot, cell in dish.cells { expect dish.cells[360 - spot] == with_sides_swapped(cell) }
}

test "each mold starts joined up and fully fed, with 19 flakes to go for" (number: u32) {
  dish = numbered_dish(number)
  var starved = copy dish
  starved.starve()
  expect starved == dish and connected_food(dish, :player) == 2
  expect dish.cells.count(cell => cell is :flake(_, none)) == 19
}

// Whether some choice of this many more pairs of flakes would leave no room for another.
fn can_be_filled(dish: Dish, pairs: Int) -> Bool {
  half: List<Spot> = List.filled_by(center, spot => spot)
  room = half.filter(spot => has_room_for_flake(dish, spot))
  first = room.first() else return true

  // A pair takes no more room from half of the dish than one flake takes from all of it.
  room_per_pair =
    List.filled_by(area, spot => steps_between(spot, center)).count(steps => steps < flake_spacing)
  if room.size > pairs * room_per_pair { return false }

  // One of the pairs has to be near the first spot that has room.
  room.any(spot => {
    if min(steps_between(spot, first), steps_between(opposite(spot), first)) >= flake_spacing {
      return false
    }

    var fuller = copy dish
    fuller.add_flake(spot, 1)
    fuller.add_flake(opposite(spot), 1)
    can_be_filled(fuller, pairs - 1)
  })
}

test "wherever eight pairs of flakes fall, there's room for the ninth" {
  var dish = Dish.new()
  add_molds(edit dish, starting_bodies[each(0..starting_bodies.size)])
  dish.add_flake(center, 5)
  expect not can_be_filled(dish, 8) and can_be_filled(dish, 40)
}

test "a dish's number decides its layout" {
  expect numbered_dish(7) == numbered_dish(7) and numbered_dish(7) != numbered_dish(8)
}

test "over many dishes, the center has 5 food, the middle 2 to 4 and the sides 1 to 3" {
  var foods_by_column = List.filled(19, Set<Int>())
  for number in 0..500 {
    dish = numbered_dish(u32(number))
    expect dish.cells[center] == :flake(5, none)
    for spot, cell in dish.cells {
      if spot != center and cell is :flake(food, none) { foods_by_column[spot % 19].add(food) }
    }
  }

  for column, foods in foods_by_column {
    expect foods.keys().sorted() == if 6 <= column <= 12 { [2, 3, 4] } else { [1, 2, 3] }
  }
}

fn all_oat_spots(number: u32) -> List<Spot> {
  oat_spots(numbered_dish(number), number).flat_map(spot => [spot, opposite(spot)])
}

test "the six spots for oats are bare, and not beside each other or a flake" (number: u32) {
  dish = numbered_dish(number)
  spots = all_oat_spots(number)
  others = spots + dish.spots_where(cell => cell is :flake(_, _))
  expect spots.size == 6
  for spot in spots {
    expect dish.cells[spot] == :agar
    expect others.filter(other => steps_between(spot, other) <= 1) == [spot]
  }
}

test "a dish's number decides where its oats land, and they vary" {
  expect all_oat_spots(7) == all_oat_spots(7)
  expect Set.of(List.filled_by(40, number => all_oat_spots(u32(number)))).size == 40
}

test "wherever the flakes and two pairs of oats fall, there's room for the third" {
  var dish = Dish.new()
  add_molds(edit dish, starting_bodies[each(0..starting_bodies.size)])
  room_per_flake = List.filled_by(area, spot => spot).count(spot => not are_apart(spot, center))
  expect dish.cells.count(cell => cell is :agar) > (4 + 19 + 4) * room_per_flake
}
