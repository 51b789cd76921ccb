// The trail to the cursor: its marks, rejoining a piece, and the warning that a flake won't score.
import ../app { App }
import ../grid { Spot }
import ../pictures { all_tubes_fed, place }
import ../scrambles { playable_dish }
import ../view { Window, on_app, on_dish, on_picture }

const no_gain = "This trail wouldn't raise your score."

fn yellow_marks(window: Window) -> List<Spot> {
  window.marks_in(:numbered(220)).filter(((_, char)) => char == '+').map(((spot, _)) => spot)
}

// In both of these, the player takes a flake and then cuts its own mold in two.
fn cut_on_dish_1() -> Window {
  on_dish(1).after("\t \r").pointing_at(place(5, 10)).after("s\r")
}

fn cut_on_dish_5() -> Window { on_dish(5).after("llllll \rhhhks\r") }

test "with one tube left, only one mark is yellow" {
  window = on_picture(["P...2", "p****", "ppppppppppp", "ppppppppppp"]).after("kkklll")
  expect window.text().contains("1 in supply") and yellow_marks(window).size == 1
}

type CursorKey = k | j | h | l

test "the yellow marks are exactly where Space then lays tubes" (
  seed: u32,
  walks: [[CursorKey; 6]; 3],
) {
  var window = on_app(App.on_dish(0, playable_dish(seed)))
  for walk in walks {
    aiming = window.after("\t" + walk.map(key => key.name).join(""))
    bare = aiming.app().game.dish.spots_where(cell => cell is :agar)
    window = aiming.after(" ")
    laid = bare.filter(spot => window.app().game.dish.cells[spot] is not :agar)
    expect yellow_marks(aiming) == laid
  }
}

test "Space on any part of a lost piece rejoins it, and u takes that back" {
  lost = cut_on_dish_1().pointing_at(each(place(1, 10), place(4, 12)))
  expect yellow_marks(lost) == [place(4, 10)]
  expect lost.tally() == (3, 11, 3) and lost.after(" ").tally() == (4, 10, 2)
  expect lost.after(" u").text() == lost.text()
}

test "a lost piece's steps and tubes are given, as well as what's under the cursor" {
  (spot, description) = each(
    (place(1, 10), "Your flake, with 1 food."),
    (place(4, 12), "Your tube. Unless it's fed, it withers in 2 turns."),
  )
  screen = cut_on_dish_1().pointing_at(spot).text()
  expect screen.contains("It's 1 step and 1 tube away.") and screen.contains(description)
  expect on_picture(["PP.3p"]).after("llll").text().contains("It's 2 steps and 1 tube away.")
}

test "a piece that's walled off is said to be out of reach" {
  screen = on_picture(["....*.", "PP.*P*", "....*."]).after("llll ").text()
  expect screen.contains("This piece is out of reach.") and screen.contains("You can't get there.")
  expect screen.contains("Your flake, with 1 food.")
}

test "a long trail to a piece shows whole, along with the longest advice and a complaint" {
  screen = on_picture(["PP", "", "", "............P"]).after("jjj{"l".repeat(12)} ").text()
  expect screen.contains("This piece is cut off.")
    and screen.contains("It's 10 steps and 10 tubes away.")
  expect screen.contains("scores.") and screen.contains("Your move is used up.")
  expect not screen.contains("…")
}

test "Space on the main piece is refused" {
  main = cut_on_dish_1().pointing_at(place(4, 8))
  refused = main.after(" ")
  expect refused.text().contains("You're already there.") and not refused.text().contains("+")
  expect not refused.text().contains("This piece")
  expect refused.app().game == main.app().game
}

test "of two equal pieces that don't score, Space grows from the higher" {
  cut = on_dish(1).pointing_at(place(4, 8)).after("s\r")
  expect cut.pointing_at(place(2, 7)).after(" ").text().contains("You're already there.")
  expect cut.pointing_at(place(1, 10)).after(" ").tally() == (2, 10, 1)
}

test "a flake that wouldn't raise the score says so, and Space still takes it" {
  warned = cut_on_dish_1().pointing_at(each(place(4, 14), place(6, 13)))
  expect warned.sidebar().contains(no_gain) and warned.caption().starts_with("A free flake with")

  grown = warned.after(" ")
  expect grown.app().game.dish.cells[grown.app().cursor].is_flake_of(:player)
  expect not grown.sidebar().contains(no_gain)
  expect grown.sidebar().contains("You      3 food connected")
}

test "a flake is judged by its whole trail, whatever steps and tubes are left" {
  far = cut_on_dish_1().pointing_at(place(8, 12))
  expect far.caption().contains("4 steps") and not far.sidebar().contains(no_gain)

  spent = on_picture(all_tubes_fed[..] + ["", "...2"]).after("\t")
  expect spent.text().contains(" 0 in supply") and spent.text().contains("2 steps and 1 tube away")
  expect not spent.sidebar().contains(no_gain)
}

test "only a flake that isn't the player's and has a trail is said not to score" {
  (row, is_warned) = each(
    ("PP.p.5", true),
    ("PP.p.C", true),
    ("PP.p.CC", false),
    ("PP.p.P", false),
    ("PP.p..", false),
  )
  expect on_picture([row]).after("lllll").sidebar().contains(no_gain) == is_warned
}

test "a flake that's as near the main piece as a lost one is grown to from the main piece" {
  aiming = cut_on_dish_5().after("llk")
  expect aiming.app().cursor == place(6, 6) and aiming.text().contains("2 steps and 1 tube away")
  expect yellow_marks(aiming) == [place(6, 7)] and not aiming.text().contains("wouldn't")
  expect aiming.text().contains("You      5 food")
  expect aiming.after(" ").text().contains("You      7 food")
}

test "a flake that's nearer a lost piece is grown to from there, with a warning" {
  aiming = cut_on_dish_5().after("hkkk")
  expect aiming.app().cursor == place(3, 4) and yellow_marks(aiming) == [place(3, 5)]
  for shown in [aiming, on_picture(["PP..1.P"]).after("\t")] {
    expect shown.text().contains("2 steps and 1 tube away")
    expect shown.sidebar().contains(no_gain)
    expect shown.sidebar()
      .contains("Your mold is in pieces. Only the richest with two or more flakes scores.")
  }

  grown = aiming.after(" ")
  expect grown.app().game.dish.cells[place(3, 4)] == :flake(1, :player)
  expect grown.text().contains("You      5 food")
}
