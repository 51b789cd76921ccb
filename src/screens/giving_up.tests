// Quitting or restarting a game, in a window of any size. The keys [ and ] are in flipping.tests.
import ../app { App }
import ../view { on_dish, started_on }

test "a game that's under way is only given up after a yes" {
  key = each("q", "n", "r")
  expect on_dish(1).after("p{key}").text().contains("Give up this game?")
  expect on_dish(1).after("p{key}n").text() == on_dish(1).after("p").text()
}

test "r restarts the dish, and n draws a new one" {
  start = on_dish(1)
  expect start.after("pry").text() == start.text()
  expect start.after("{"p".repeat(15)}r").text() == start.text()

  Random.below.answer_next(77)
  expect start.after("pny").app() == App.new(77)
}

test "a window that's too small says so, and no move is made unseen" {
  small = started_on(1, size: each((79, 24), (80, 23), (20, 5))).after("\rp")
  expect small.text().contains("needs a") and small.app().game.turns_played == 0
  expect small.after("q").has_quit()
}

test "in a small window q asks first, n or Escape goes on, and y quits" {
  playing = on_dish(1).after("p")
  small = each((79, 24), (80, 23), (20, 2), (5, 1), (1, 1), (0, 0))
  asking = playing.resized(small).after("q")
  if small.0 >= 20 {
    expect asking.text().trim() == "Give up this game?\ny quit  n go on"
  }

  refused = asking.after(each("n", "\x1b")).resized((80, 24))
  expect refused.text() == playing.text() and not refused.has_quit()
  expect refused.resized(small).after("qy").has_quit()
}

test "q and y quit from a window that was shrunk while it asked about another dish" {
  shrunk = on_dish(1).after(each("pn", "pr", "p[", "p]")).resized((20, 2)).after("y")
  expect shrunk.app().game.turns_played == 1
  expect shrunk.after("qy").has_quit()
}

test "at any size, no one key throws away a game that's under way" {
  size = each((200, 60), (80, 24), (79, 24), (80, 23), (20, 2), (1, 1))
  start = on_dish(1).after(each("p", "j j ")).after(each("", "?")).resized(size)
  ctrl_c = 3
  for byte in 0..128 {
    if byte == ctrl_c { continue }

    pressed = start.after("{Char(u8(byte))}")
    expect pressed.app().is_mid_game() and not pressed.has_quit()
  }
}
