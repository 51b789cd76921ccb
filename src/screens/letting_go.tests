// Letting go of a flake with x: its price, and the warnings about the last one.
import ../pictures { place }
import ../view { on_dish }

const no_flake = "You have no flake. Take one before your tubes wither."
const has_died = "Your mold has died, and can't grow again."

test "x is listed with the other keys" {
  expect on_dish(1).key_list()
    == "tab aim  space grow  s salt  x let go  u undo  enter end  p pass  ? help  q quit"
}

test "x lets go at the price that was shown, Space takes the flake back, and u undoes each" {
  start = on_dish(1)
  expect start.caption().ends_with("Letting go costs 2 food and starves 13 tubes.")

  freed = start.after("x")
  expect freed.caption().starts_with("A free flake with 1 food") and freed.tally() == (0, 11, 2)
  expect freed.text().contains("0 fed, 13 starving, 11 in supply")
  expect freed.after("js").text().contains("Salt takes a whole move.")

  retaken = freed.after(" ")
  expect retaken.text().contains("13 fed, 0 starving") and retaken.tally() == (2, 11, 1)
  expect retaken.after("u").text() == freed.text() and retaken.after("uu").text() == start.text()
}

test "letting go counts as a move" {
  expect on_dish(1).after("xp").text().contains("You've already moved.")
  expect on_dish(1).after("x\r").text().contains("Turn 2 of 15")
}

test "x can be a move's last step, and the tubes come back after three turns" {
  aiming = on_dish(1).after("\t ").pointing_at(place(1, 10))
  expect aiming.caption().ends_with("Letting go costs 1 food and starves 12 tubes.")

  freed = aiming.after("x")
  expect freed.text().contains("2 fed, 12 starving, 10 in supply") and freed.tally() == (3, 10, 0)
  expect freed.pointing_at(place(2, each(7, 8))).after("x").text().contains("Your move is used up.")
  expect freed.after_quiet_turns(2).text().contains("12 starving, 10 in supply")

  later = freed.after_quiet_turns(3).text()
  expect later.contains("Turn 4 of 15") and later.contains("0 starving, 22 in supply")
}

test "letting go of the flake that joins two others costs them too, and cuts the mold" {
  aiming = on_dish(1).after("k k l \r").pointing_at(place(2, 7))
  expect aiming.caption().ends_with("Letting go costs 4 food and starves 15 tubes.")

  screen = aiming.after("x").pointing_at(place(1, 10)).text()
  expect screen.contains("This piece is cut off.") and screen.contains("It's 1 step and 1 tube")
}

test "x is refused anywhere but on the player's flake, and isn't a move" {
  start = on_dish(1)
  refused = start.pointing_at(each(place(2, 8), place(3, 7), place(3, 5), place(17, 8))).after("x")
  expect refused.text().contains("You can only let go of your own flake.")
  expect refused.app().game == start.app().game
  expect refused.after("\r").text().contains("You haven't moved yet.")
}

test "the player is warned before letting go of the last flake, and told what follows" {
  last = on_dish(1).after("xhjjj")
  expect last.caption()
    == "Your last flake, with 1 food. With no flake, your whole mold withers away."
  for keys in ["x", "x\r", "x\rp"] { expect last.after(keys).sidebar().contains(no_flake) }

  dead = last.after("x\rpp").sidebar()
  expect dead.contains("Turn 4 of") and dead.contains(" 24 in supply") and dead.contains(has_died)
}

test "taking the last flake back in time ends those warnings" {
  saved = on_dish(1).after("xhjjjx\rp ")
  expect saved.sidebar().contains("13 of your tubes will wither at the end of this turn.")

  next_turn = saved.after("\r")
  expect next_turn.app().game.dish.flakes(:player) == [place(1, 10)]
  expect not next_turn.sidebar().contains(each(no_flake, has_died))
}
