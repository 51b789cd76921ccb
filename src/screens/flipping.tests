// Going to the previous or the next dish with [ and ].
import ../app { App }
import ../pictures { place }
import ../view { on_dish, started_on }

test "] opens the next dish, and [ the one before" {
  next = on_dish(1).after("]")
  expect next.text().contains("Dish 2\n") and next.text().contains("Turn 1 of 15")
  expect next.standing("You")[2] == "11 fed, 0 starving, 13 in supply"
  expect next.app().cursor == place(1, 7) and next.oat_marks() == [place(6, 8), place(12, 10)]
  expect next.snapshot() == on_dish(2).snapshot()

  back = on_dish(1).after("][")
  expect back.app().cursor == place(2, 7) and back.oat_marks() == [place(17, 4), place(1, 14)]
  expect back.snapshot() == on_dish(1).snapshot()
}

test "[ and ] close either page of the help, which then opens at its first" {
  help = started_on(1)
  expect help.after(each("]", "\t]")).snapshot() == on_dish(2).snapshot()
  expect help.after(each("]?[", "]?\t[")).snapshot() == on_dish(1).snapshot()
  expect help.after("]?\t[?").text().contains("page 1 of 2")
}

test "the dishes' numbers go round, and go past those that n draws" {
  last = started_on(0).after("[")
  expect last.text().contains("Dish 4294967295\n")
  expect last.app().cursor == place(1, 8) and last.oat_marks() == [place(5, 7), place(13, 11)]
  expect started_on(0).after("[]").snapshot() == on_dish(0).snapshot()
  expect started_on(99_999).after("]").snapshot() == on_dish(100_000).snapshot()
}

test "nothing is left of a finished game, and the next dish plays as a fresh one does" {
  ending = on_dish(1).after("js\r{"p".repeat(14)}")
  expect ending.text().contains("The dish has dried out.") and ending.text().contains("Salt ◆◆◇")

  var flipped = ending.after("]"), started = on_dish(2)
  expect flipped.snapshot() == started.snapshot()
  expect flipped.text().count("Salt ◆◆◆") == 2 and not flipped.text().contains("The computer")
  expect flipped.frame.runs().all(row => row.all(run => not run.style.underline))

  for _ in 1..=15 {
    flipped = flipped.after("p")
    started = started.after("p")
    expect flipped.snapshot() == started.snapshot()
  }

  expect flipped.app().game.is_over() and flipped.after("[").app() == App.new(1)
}

test "every press in a burst counts, no complaint or undo is left, and r retries the new dish" {
  start = on_dish(1)
  expect start.after("jx").text().contains("You can only let go")

  flipped = start.after("jx]]]")
  expect flipped.text().contains("Dish 4\n") and flipped.app().cursor == place(1, 8)
  expect not flipped.text().contains("You can only let go")
  expect start.after("jx]]]u").text().contains("There's nothing to undo")
  expect start.after(each("jx]]]", "jx]]]ur", "jx]]]pry")).snapshot() == on_dish(4).snapshot()
}

test "] counts from the dish that n drew" {
  Random.below.answer_next(77)
  expect on_dish(1).after("n]").snapshot() == on_dish(78).snapshot()
}

test "any run of [ and ] leads to the dish that --dish gives" (start: u32, forward: [Bool; 5]) {
  keys = forward.map(is_forward => if is_forward { "]" } else { "[" }).join("")
  number = (Int(start) + keys.count("]") - keys.count("[")).floor_mod(4_294_967_296)
  expect started_on(start).after(keys).snapshot() == on_dish(u32(number)).snapshot()
}

test "[ and ] do nothing in a window that's too small" {
  before = started_on(1).after(each("", "\r", "\rp"))
  small = before.resized(each((60, 20), (79, 24), (80, 23)))
  enlarged = small.after(each("[", "]")).resized((80, 24))
  expect enlarged.snapshot() == before.snapshot()
  expect enlarged.after("\r").text().contains("Dish 1\n")
}

test "[ and ] ask before they give up a game that's under way, also from the help" {
  playing = on_dish(1).after(each("p", "j ", "js", "x")).after(each("", "?", "?\t"))
  (key, number) = each(("[", u32(0)), ("]", u32(2)))
  expect playing.after(key).text().contains("Give up this game?")
  expect playing.after("{key}y").snapshot() == on_dish(number).snapshot()
  for refusal in ["n", "\x1b"] {
    expect playing.after(key + refusal).snapshot() == playing.snapshot()
  }
}

test "] doesn't ask once the only move has been undone" {
  expect on_dish(1).after("jsu]").snapshot() == on_dish(2).snapshot()
}

test "[ and ] neither answer a question nor change it" {
  ask = "p{each("[", "]", "?]", "r", "q")}"
  expect on_dish(1).after(ask + each("]]]", "[[[")).snapshot() == on_dish(1).after(ask).snapshot()
}

test "[ and ] are listed once the dish has dried out" {
  expect on_dish(1).after_quiet_turns(15).key_list()
    == "n new dish  r retry this dish  [ previous dish  ] next dish  ? help  q quit"
}
