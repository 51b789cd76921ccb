// The computer's play in whole games on numbered dishes, as a player meets it.
//
// The exact scores here aren't rules. They show whether its play has changed, even in how a tie
// falls, so bring them up to date when you mean it to.
import ./app { App }
import ./score { connected_food }

// The player's, and then the computer's.
fn scores(app: App) -> (Int, Int) {
  (connected_food(app.game.dish, :player), connected_food(app.game.dish, :computer))
}

test "against a player who only passes, a game ends with its recorded scores" {
  (number, recorded) = each((1, (2, 43)), (2, (0, 47)), (358, (2, 58)), (4_294_967_295, (2, 50)))
  var app = App.new(u32(number))
  for _ in 1..=15 { app.pass() }
  expect scores(app) == recorded
}

test "against Tab, Space and Enter on dishes 1 to 40, the computer keeps moving and wins" {
  set_time_limit(480s)
  var idle_turns = 0, endings = List<App>()
  for number in 1..=40 {
    var app = App.new(u32(number))
    while not app.game.is_over() {
      app.point_at_next_flake()
      app.grow()
      if app.game.steps_left == 3 { app.pass() } else { app.end_turn() }
      if app.last_reply.is_empty() { idle_turns += 1 }
    }

    endings.push(app)
  }

  wins = endings.count(app => app.game.outcome() == :win(:computer))

  // However its play is changed, it has to do this well.
  expect idle_turns <= 3 * 40 and wins >= 38

  expect idle_turns == 20 and wins == 40
  expect endings.sum(app => scores(app).0) == 647 and endings.sum(app => scores(app).1) == 1668
}
