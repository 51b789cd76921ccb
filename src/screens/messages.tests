// The caption and the advice as they're shown, and whether they fit.
import ../app { App }
import ../pictures { all_tubes_fed, corridor, place }
import ../scrambles { playable_dish }
import ../view { on_app, on_dish, on_picture }

test "the spot under the cursor is described" {
  (keys, description) = each(
    ("", "Your flake, with 1 food."),
    ("l", "Your tube. It's on a shortest route, so it's fed."),
    ("lls", "Salt. Nothing will grow here."),
    ("llsh", "Your tube. Unless it's fed, it withers in 3 turns."),
    ("hh", "Bare agar, 2 steps and 2 tubes away."),
    ("lllllljj", "Bare agar, 3 steps and 3 tubes away."),
    ("llllllljj", "A free flake with 5 food, 4 steps and 3 tubes away."),
  )
  expect on_dish(1).after(keys).caption().starts_with(description)
}

test "the computer's flakes and tubes are described, before and after a cut" {
  flake = on_dish(1).after("j{"l".repeat(15)}")
  expect flake.app().cursor == place(17, 8)
  expect flake.caption() == "The computer's flake, with 1 food."

  refused = flake.after(" ")
  expect refused.text().contains("You can't get there.") and refused.text().contains("3 steps left")

  tube = refused.after("k")
  expect tube.caption() == "The computer's tube. It's on a shortest route, so it's fed."

  cut = tube.after("s")
  expect cut.standing("Computer")[0] == "Computer 0 food connected"
  expect cut.standing("Computer")[2] == "0 fed, 12 starving, 12 in supply"
  expect cut.after("h").caption() == "The computer's tube. Unless it's fed, it withers in 3 turns."
}

test "a tube in its last turn is said to be, by the caption and the advice" {
  laid = on_dish(1).after("j ")
  expect laid.app().game.dish.cells[place(2, 8)].is_tube_of(:player)
  expect laid.sidebar().contains("Your move: 2 steps left")

  last = laid.after("\rp")
  expect last.caption() == "Your tube. Unless it's fed, it withers at the end of this turn."
  expect last.sidebar().contains(" 1 of your tubes will wither at the end of this turn.")

  withered = last.after("p")
  expect withered.caption() == "Bare agar, 1 step and 1 tube away."
  expect withered.standing("You")[2].ends_with(" 11 in supply")
}

test "it says when a flake can be stolen, nothing can be reached, or tubes are short" {
  expect on_picture(["P.C"]).after("\t").caption()
    == "You can steal this flake with 1 food, 2 steps and 1 tube away."

  shut_out = on_picture(corridor)
  expect shut_out.after("\t").text().contains("There are no flakes left that you can reach.")
  expect shut_out.after("kkll").caption() == "Bare agar, out of your reach."

  three_in_supply = on_picture(["Ppppppppppp", "..........p", "Ppppppppppp"])
  two_in_supply = on_picture(["Pppppppppppp", "...........p", ".Ppppppppppp"])
  expect three_in_supply.text().contains("Aim at an oat")
  expect two_in_supply.text().contains("Tubes are short.")
}

test "a mold that's cut in two is told so, and is still warned of deadlines" {
  cut = on_dish(1).after("lls")
  expect cut.text().contains("in pieces")
  expect cut.after("\rp").text().contains("will wither")
  expect cut.after("\r{"p".repeat(10)}").text().contains("last turn for salt")
}

test "a player with no tubes isn't told to lay a shortcut" {
  screen = on_picture(all_tubes_fed).after("j ").text()
  expect screen.contains("You're out of tubes.") and not screen.contains("shortcut")
}

test "a player isn't told to use salt once the dish is too dry for it" {
  screen = on_picture(all_tubes_fed).after("{"p".repeat(12)}ls").text()
  expect screen.contains("too dry for salt") and not screen.contains("a branch")
}

test "the last turn for salt is only announced until the player has moved" {
  (keys, is_announced) = each(("", true), ("js", false), ("jsu", true), ("jsu ", false))
  screen = on_dish(1).after_quiet_turns(11).after(keys).text()
  expect screen.contains("This is the last turn for salt.") == is_announced
}

test "the longest advice shows whole" {
  screen = on_picture(all_tubes_fed[..2] + ["...Pppppppppp"]).after_quiet_turns(1).text()
  expect screen.contains("A shortcut,") and screen.contains("would starve some back.")
  expect not screen.contains("…")
}

test "wherever the cursor is on a dish in pieces, every message shows whole" (
  seed: u32,
  choice: u8,
) {
  dish = playable_dish(seed)
  spots = dish.spots_where(cell => cell.is_tube_of(:player) or cell is :flake(_, _))
  aiming = on_app(App.on_dish(0, dish)).pointing_at(spots[choice % spots.size])
  for keys in ["", " ", " p", "s", "x"] { expect not aiming.after(keys).text().contains("…") }
}
