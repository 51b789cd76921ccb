// The computer's play in whole games on numbered dishes, as a player meets it.
//
// The exact scores here aren't rules. They show whether its play has changed, even in how a tie
// falls, so bring them up to date when you mean it to.
import ./app { App }
import ./game { Action }
import ./pictures { place }
import ./score { connected_food }
import ./view { Window, on_dish }

// The player's, and then the computer's.
fn scores(app: App) -> (Int, Int) {
  (connected_food(app.game.dish, :player), connected_food(app.game.dish, :computer))
}

test "against a player who only passes, a game ends with its recorded scores" {
  (number, recorded) = each((1, (2, 43)), (2, (0, 47)), (358, (2, 58)), (4_294_967_295, (2, 50)))
  var app = App.new(u32(number))
  for _ in 1..=15 { app.pass() }
  expect scores(app) == recorded
}

test "against Tab, Space and Enter on dishes 1 to 40, the computer keeps moving and wins" {
  set_time_limit(480s)
  var idle_turns = 0, endings = List<App>()
  for number in 1..=40 {
    var app = App.new(u32(number))
    while not app.game.is_over() {
      app.point_at_next_flake()
      app.grow()
      if app.game.steps_left == 3 { app.pass() } else { app.end_turn() }
      if app.last_reply.is_empty() { idle_turns += 1 }
    }

    endings.push(app)
  }

  wins = endings.count(app => app.game.outcome() == :win(:computer))

  // However its play is changed, it has to do this well.
  expect idle_turns <= 3 * 40 and wins >= 38

  expect idle_turns == 20 and wins == 40
  expect endings.sum(app => scores(app).0) == 647 and endings.sum(app => scores(app).1) == 1668
}

// Plays each turn's keys and then its reply, whatever the computer would choose today.
fn replayed(number: u32, turns: [(Str, List<Action>)]) -> Window {
  var window = on_dish(number)
  for (keys, reply) in turns { window = window.after(keys).after_reply(reply) }
  window
}

fn growing(places: [(Int, Int)]) -> List<Action> {
  places.map(((column, row)) => Action.grow(place(column, row)))
}

test "the computer plays on when its only flake is stolen" {
  start = replayed(358, [
    ("xllllljj l ", [Action.let_go(place(17, 10))] + growing([(12, 8), (11, 8)])),
    ("k l l ", growing([(11, 7), (10, 7), (9, 7)])),
    ("hhk k k ", [Action.let_go(place(16, 7))] + growing([(11, 6), (11, 5)])),
    ("hhhhhjjjjjxlllll j ", growing([(9, 6), (9, 5), (8, 5)])),
    ("kkkkkkk k k ", [:salt(place(7, 12))]),
  ])
  robbed = start.after("lljjjjj l l ")
  expect robbed.app().game.dish.spots_where(cell => cell.owner() == :computer)
    == [place(8, 5), place(9, 5), place(9, 6)]
  expect robbed.after("\r").app().game.dish.body(:computer).has(true)
  expect scores(robbed.after("\r{"p".repeat(9)}").app()).1 > 0
}

test "the computer waits for the tubes to rejoin its pieces, though it could gain at once" {
  start = replayed(7103, [
    ("klll k jjjjll ", growing([(12, 9), (11, 9), (10, 9)])),
    ("l l l ", growing([(14, 12), (14, 13), (10, 8)])),
    ("kkkkkhhhhh h h ", growing([(10, 7), (10, 6), (10, 5)])),
    ("jjjjllllll k jjjl ", [Action.let_go(place(17, 7))] + growing([(10, 10), (10, 11)])),
    ("kkkkh k k ", growing([(9, 11), (8, 11), (7, 11)])),
    ("jjjjjjjjhhhhh j j ", growing([(7, 12), (6, 12), (5, 12)])),
    ("kkkkkklll ", growing([(12, 10), (11, 7), (8, 12)])),
    ("", growing([(8, 13), (10, 12), (10, 13)])),
    ("", growing([(10, 14), (16, 12), (16, 13)])),
    ("jjlllls", growing([(11, 10), (11, 11), (16, 14)])),
    ("jls", [:let_go(place(16, 14))]),
    ("klls", []),
  ])
  waiting = start.after("jjjjhhhhhhhhhhh h \r")
  expect waiting.app().game.turns_played == 13 and waiting.app().last_reply == []
  expect scores(waiting.after("pp").app()).1 == 30
}
