// The computer's move in words, short enough for one line of the screen.
import ./dish { Dish }
import ./game { Action }

// `dish` is as it was before the move.
pub fn of_move(dish: Dish, move: [Action]) -> Text {
  var freed = List<Text>(), taken = List<Text>(), tubes = 0, deeds = List<Text>()
  for action in move {
    match action {
      :grow(spot) if dish.cells[spot] is :agar => tubes += 1
      :grow(spot) => taken.push("{dish.cells[spot].food()}")
      :let_go(spot) => freed.push("{dish.cells[spot].food()}")
      :salt(_) => deeds.push("dropped salt")
    }
  }

  if not freed.is_empty() { deeds.push("let go of {flakes_with(freed)}") }
  if taken.size == 1 and not freed.is_empty() {
    deeds.push("took one with {taken[0]}")
  } else if not taken.is_empty() {
    deeds.push("took {flakes_with(taken)}")
  }

  if tubes > 0 { deeds.push("laid {tubes.with_noun("tube", "tubes")}") }
  "The computer {if deeds.is_empty() { "passed" } else { listed(deeds) }}."
}

fn flakes_with(foods: [Text]) -> Text {
  "{if foods.size == 1 { "a flake" } else { "flakes" }} with {listed(foods)} food"
}

fn listed(items: [Text]) -> Text {
  last = items.size - 1
  if last == 0 { items[0] } else { "{items[..last].join(", ")} and {items[last]}" }
}
