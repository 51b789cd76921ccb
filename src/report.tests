import ./pictures { at, dish_of }

// `g` grows, `x` lets go and `s` salts. Each is followed by a column.
fn words_for(steps: Str) -> Text {
  move = steps.words().map(step => {
    spot = at(Int(step[1]) - '0', 0)
    match step[0] {
      'g' => Action.grow(spot)
      'x' => Action.let_go(spot)
      else => Action.salt(spot)
    }
  })

  of_move(dish_of(["CCC345..."]), move)
}

test "it names the tubes laid, the flakes taken or let go with their food, salt, or a pass" {
  (steps, words) = each(
    ("", "passed"),
    ("s6", "dropped salt"),
    ("g6", "laid 1 tube"),
    ("g6 g3 g7", "took a flake with 3 food and laid 2 tubes"),
    ("g3 g4 g5", "took flakes with 3, 4 and 5 food"),
    ("x0 g6 g7", "let go of a flake with 1 food and laid 2 tubes"),
    ("x0 x1 g5", "let go of flakes with 1 and 1 food and took one with 5"),
    ("g4 x0 g5", "let go of a flake with 1 food and took flakes with 4 and 5 food"),
    ("g6 g5 x0", "let go of a flake with 1 food, took one with 5 and laid 1 tube"),
  )
  expect words_for(steps) == "The computer {words}."
}

test "the words for any move fit on a line" {
  steps = ["", "x0", "g5", "g6"]
  expect words_for("{each(steps)} {each(steps)} {each(steps)}").size <= 80
}
