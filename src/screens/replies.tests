// How the computer's latest move is shown, in marks and in words.
import extra/tui { Color }
import ../app { App }
import ../game { Action }
import ../grid { Spot }
import ../pictures { at, corridor, place }
import ../scrambles { playable_dish }
import ../view { Window, on_app, on_dish, on_picture }

const white: Color = :numbered(231)
const red: Color = :numbered(196)

// Salt is white too, so it's left out.
fn white_marks(window: Window) -> List<(Spot, Char)> {
  window.marks_in(white).filter(((_, char)) => char != '◆')
}

fn spots_of(marks: [(Spot, Char)]) -> List<Spot> { marks.map(((spot, _)) => spot) }

test "the computer's latest tubes and flakes are white, and no others are" {
  start = on_picture(corridor)
  expect white_marks(start) == []
  expect white_marks(start.after(each("p", "pj ", "pj u")))
    == [(at(2, 1), '○'), (at(3, 1), '○'), (at(4, 1), '○')]
  expect white_marks(start.after("pp")) == [(at(5, 1), '═'), (at(6, 1), '5')]
  expect white_marks(start.after("ppp")) == []
}

test "the computer's move is marked in any turn, including the one that ends the game" {
  // The player lays a tube beside a lone flake in each of the first turns, and then passes. Three
  // turns later the last tube has withered, and the computer lays one to steal the flake.
  turn = each(4..=15)
  guarding = List.filled_by(turn - 3, earlier => ["k \rj", "h \rl", "j \rk"][earlier % 3])
  robbed = on_picture(["P.C"]).after("{guarding.join("")}ppp")
  expect robbed.text().contains("The computer wins") == (turn == 15)
  expect robbed.marks_in(white) == [(at(0, 0), '1'), (at(1, 0), '═')]
}

test "a flake that the computer has just taken is white, and its older ones aren't" {
  window = on_dish(1)
    .after_reply([12, 11, 10].map(column => Action.grow(place(column, 7))))
    .after_reply([9, 8, 7].map(column => Action.grow(place(column, 7))))
  marked = spots_of(window.marks_in(white))
  expect marked == [place(7, 7), place(8, 7), place(9, 7)]
  expect spots_of(window.after("p").marks_in(white)).all(spot => not marked.has(spot))
}

test "all that the computer has just gained is white while it's the computer's, and no more" (
  seed: u32,
) {
  start = playable_dish(seed)
  before = start.body(:computer)
  var window = on_app(App.on_dish(0, start)).after("p")
  for _ in 0..3 {
    body = window.app().game.dish.spots_where(cell => cell.owner() == :computer)
    expect spots_of(white_marks(window)) == body.filter(spot => not before[spot])

    window = window.after("\t ")
  }
}

test "the computer's latest salt is red, for one turn" {
  // The computer saves its salt until a cut is worth more than a grain, which here is in turn 12.
  in_turn_12 = on_picture([".*.", "*P*", "*p*", "*P*", ".*.", "CC."]).after("p".repeat(11))
  expect in_turn_12.marks_in(red) == []
  expect in_turn_12.after("p").marks_in(red) == [(at(1, 2), '◆')]
  expect in_turn_12.after("pp").marks_in(red) == []
}

test "the player's salt on one of the computer's latest tubes isn't shown as the computer's" {
  salted = on_picture(corridor).after("pkklls")
  expect salted.marks_in(red) == [] and salted.marks_in(white).has((at(2, 1), '◆'))
}

test "a turn starts with what the computer did, which stays unless a complaint covers it" {
  expect not on_dish(1).text().contains("The computer")

  replied =
    on_dish(1).after_reply([:let_go(place(17, 8)), :grow(place(12, 9)), :grow(place(11, 9))])
  words = "The computer let go of a flake with 1 food and laid 2 tubes."
  expect replied.after(each("", "j", "j ", "sj")).text().contains(words)
  expect not replied.after("s").text().contains(words)
  expect replied.after_quiet_turns(1).text().contains("The computer passed.")
}

test "a tube that oats then land on is reported as a tube, along with the oats" {
  in_turn_5 = on_picture(["P.C"], oat_spots: [at(3, 0)]).after_quiet_turns(4)
  screen = in_turn_5.after_reply([:grow(at(3, 0))]).text()
  expect screen.contains("The computer laid 1 tube.") and screen.contains("oats have landed")
  expect screen.contains("Computer 6 food connected")
}
