// The keys that aim, grow, salt, undo and end a turn.
import ../pictures { place }
import ../view { on_dish, started_on }

test "the first turn goes as README.md shows it" {
  start = started_on(1).after("\r")
  expect start.standing("You")[0].ends_with(" 2 food connected")
  expect start.sidebar().contains("Your move: 3 steps left")

  aiming = start.after("\t")
  expect aiming.caption() == "A free flake with 2 food, 2 steps and 1 tube away."

  grown = aiming.after(" ")
  expect grown.standing("You")[0].ends_with(" 4 food connected")
  expect grown.sidebar().contains("Your move: 1 step left")

  replied = grown.after("\r").text()
  expect replied.contains("Turn 2 of 15")
  expect replied.contains("The computer let go of a flake with 1 food and laid 2 tubes.")
}

test "the arrows and h, j, k and l move the cursor" {
  start = on_dish(1)
  expect start.after(each("\x1b[C\x1b[C\x1b[B", "llj")).app().cursor == start.app().cursor + 2 + 19
  expect start.after(each("\x1b[D\x1b[A", "hk")).app().cursor == start.app().cursor - 1 - 19
}

test "Tab goes through the free flakes from the nearest, and comes round again" {
  start = on_dish(1)
  expect start.after("\t").caption() == "A free flake with 2 food, 2 steps and 1 tube away."
  expect Set.of(start.tab_stops(19)).size == 19
  expect start.after("\t".repeat(20)).text() == start.after("\t").text()
}

test "of flakes that are equally near, Tab stops at the higher first" {
  stops = [(3, 5, 2), (4, 14, 2), (7, 7, 3), (6, 13, 3), (1, 4, 4), (9, 9, 4), (8, 12, 4)]
  var window = on_dish(1)
  for (column, row, steps) in stops {
    window = window.after("\t")
    expect window.app().cursor == place(column, row)
    expect window.caption().contains(", {steps} steps and")
  }
}

test "Tab goes on from the flake under the cursor, and otherwise starts at the nearest" {
  center = on_dish(1).after("llllllljj")
  expect center.tab_stops(1) == [place(8, 12)]

  agar = center.after("\tk")
  expect agar.caption().starts_with("Bare agar") and agar.tab_stops(1) == [place(3, 5)]
}

test "Space grows, s salts and u undoes" {
  aiming = on_dish(1).after("j")
  expect aiming.after(" ").text().contains("[●]") and aiming.after("s").text().contains("[◆]")
  expect aiming.after(" u").text() == aiming.text()
}

test "Space says at once that the move is used up, and one undo takes back what it grew" {
  aiming = on_dish(1).after("llllllljj")
  grown = aiming.after(" ")
  expect grown.app().cursor == place(9, 9) and grown.app().game.dish.supply(:player) == 8
  expect grown.text().contains("Your move is used up.")
  expect grown.after("u").text() == aiming.text()
}

test "Space says at once that it has run out of tubes" {
  var window = on_dish(1)
  for _ in 0..6 { window = window.after("\t ").after_quiet_turns(1) }
  expect window.app().game.dish.supply(:player) == 2

  spent = window.pointing_at(place(18, 9)).after(" ")
  expect spent.app().game.dish.supply(:player) == 0 and spent.app().game.steps_left == 1
  expect spent.text().contains("You're out of tubes.")
}

test "s uses up a move and a grain, and with none left it says so, even once the dish is too dry" {
  salted = on_dish(1).after("hs")
  expect salted.app().game.dish.cells[place(1, 7)] == :salt
  expect salted.after("hs").text().contains("Your move is used up.")

  spent = salted.after("hs\rs\rjs\rjs")
  expect spent.text().contains("You're out of salt.")

  // Advice would come after the steps.
  late = spent.after("p".repeat(8))
  expect late.sidebar().contains("Turn 12 of") and late.sidebar().trim().ends_with("3 steps left")
  expect late.after("ps").text().contains("You're out of salt.")
}

test "u and Backspace undo one action at each press" {
  undo = each("u", "\x7f", "\x08")
  start = on_dish(1)
  grown = start.after("j j h ")
  expect grown.after(undo).text() == start.after("j j h").text()
  expect grown.after(undo.repeat(2)).text() == start.after("j jh").text()
  expect grown.after(undo.repeat(3)).text() == start.after("jjh").text()
  expect grown.after(undo.repeat(4)).text().contains("There's nothing to undo")
}

test "Enter and p end the turn" {
  expect on_dish(1).after("j \rpp").app().game.turns_played == 3
}

test "Ctrl-J leaves the opening help page, and ends a turn" {
  playing = started_on(1).after("\n")
  expect playing.text().contains("Turn 1 of 15")
  expect playing.after("\t \n").text().contains("Turn 2 of 15")
}

test "wherever the keys have led, Ctrl-J does just what Enter does" (choices: [u8; 8]) {
  keys = ["\t ", "js", "u", "\r", "?", "r", "q"]
  var with_enter = started_on(1), with_ctrl_j = started_on(1)
  for choice in choices {
    with_enter = with_enter.after("{keys[choice % keys.size]}\r")
    with_ctrl_j = with_ctrl_j.after("{keys[choice % keys.size]}\n")
    expect with_enter.snapshot() == with_ctrl_j.snapshot()
  }
}

test "a key that's refused says why, until the next key" {
  refused = on_dish(1).after("s")
  expect refused.text().contains("Salt only goes on")
  expect not refused.after("j").text().contains("Salt only goes on")
}
