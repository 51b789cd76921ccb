// The marks for fresh oats, and what's said as they land.
import ../app { App }
import ../grid { Spot }
import ../pictures { at, place }
import ../view { Window, on_dish, on_picture }

fn free_flakes(window: Window) -> List<Spot> {
  window.app().game.dish.spots_where(cell => cell is :flake(_, none))
}

// The player lays three tubes from its lower flake's route to a marked spot, in this turn.
fn with_branch_to_oats(turn: Int) -> Window {
  on_dish(1).after_quiet_turns(turn - 1).pointing_at(place(1, 14)).after(" ")
}

test "oats land on the two marked spots after turns 5, 8 and 11, and again after r" {
  var window = on_dish(1), seen = List<Spot>()
  for (first, last) in [(1, 5), (6, 8), (9, 11)] {
    marked = window.oat_marks()
    flakes = free_flakes(window)
    expect marked.size == 2 and marked[0] + marked[1] == 360 and not marked.any(s => seen.has(s))
    for turn in first..=last {
      expect window.oat_marks() == marked and free_flakes(window) == flakes
      expect window.text().contains("Oats land after turn {last}.")
      expect window.text().contains("oats have landed") == (turn is 6 | 9)
      for spot in marked {
        caption = window.pointing_at(spot).caption()
        expect caption.starts_with("Oats land here after turn {last}. Bare agar, ")
      }

      expect not window.tab_stops(30).any(spot => marked.has(spot))
      window = window.after_quiet_turns(1)
    }

    expect window.text().contains("Fresh oats have landed.")
    for spot in marked {
      expect window.app().game.dish.cells[spot] == :flake(5, none)
      expect window.tab_stops(30).has(spot)
    }

    seen.extend(marked)
  }

  for _ in 12..=15 {
    expect not window.text().contains("»")
    window = window.after_quiet_turns(1)
  }

  expect free_flakes(window).size == 25 and window.after("r").app() == App.new(1)
}

test "oats on the end of an unfed branch are the player's flake, and feed it" {
  waiting = with_branch_to_oats(5)
  screen = waiting.text()
  expect screen.contains("You      2 food") and screen.contains("14 fed, 2 starving, 8 in supply")
  expect waiting.caption() == "Oats land here after turn 5. Your tube is starving, but will last."

  landed = waiting.after_quiet_turns(1).text()
  expect landed.contains("You      7 food") and landed.contains("15 fed, 0 starving, 9 in supply")
  expect landed.contains("Your flake, with 5 food.")
}

test "a tube that's laid on a marked spot in turn 3 and never fed withers before the oats land" {
  early = with_branch_to_oats(3)
  expect early.caption().ends_with("Your tube withers in 3 turns unless fed.")
  expect with_branch_to_oats(4).caption().ends_with("Your tube is starving, but will last.")
  expect early.after_quiet_turns(2).caption().ends_with("tube withers this turn unless fed.")

  landed = early.after_quiet_turns(3).text()
  expect landed.contains("You      2 food") and landed.contains("13 fed, 0 starving, 11 in supply")
  expect landed.contains("A free flake with 5 food")
}

test "oats on salt are said to be lost" {
  salted = on_dish(1).pointing_at(place(1, 14)).after("s")
  expect salted.caption().ends_with("They'll be lost on this salt.")

  one = salted.after_quiet_turns(5)
  expect one.app().game.dish.cells[place(1, 14)] == :salt
  expect one.app().game.dish.cells[place(17, 4)] == :flake(5, none)
  expect one.text().contains("One oat landed, and one was lost.")

  both = salted.after_quiet_turns(4).after_reply([:salt(place(17, 4))])
  expect both.text().contains("Both oats were lost on salt.")
}

test "what's said of the computer's tube on a marked spot shows whole" {
  (picture, turns, words) = each(
    ("P.C.C", 0, "is fed."),
    ("P.C", 0, "withers in 2 turns unless fed."),
    ("P.C", 1, "withers this turn unless fed."),
  )
  window = on_picture([picture], oat_spots: [at(0, 4), at(2, 4), at(3, 0)])
    .after_quiet_turns(8)
    .after_reply([:grow(at(3, 0))])
    .after_quiet_turns(turns)
  expect window.pointing_at(at(3, 0)).caption()
    == "Oats land here after turn 11. The computer's tube {words}"
}
