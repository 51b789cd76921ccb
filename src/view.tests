// Runs the view with no terminal. The tests that use this are in screens/, by subject.
import extra/tui { Color, Frame, Run }
import ./game { Action }
import ./grid { Spot, column_of, row_of }
import ./pictures { all_tubes_fed, corridor, dish_of, place }
import ./score
import ./scrambles { playable_dish }

// The program in a window. Each step returns a new Window, so a test can go on from an earlier one.
pub type Window { screen: Screen, session: ui.Session, pub readonly frame: Frame }

fn Window.new(screen: Screen, size: (Int, Int)) -> Window {
  Window { screen, session: ui.Session.new(size), frame: Frame.new(size) }.after("")
}

// As `--dish` starts it, with the help showing.
pub fn started_on(number: u32, size: (Int, Int) = (80, 24)) -> Window {
  Window.new(Screen.new(number), size)
}

// This and the next two are in play, with the help closed.
pub fn on_dish(number: u32) -> Window { started_on(number).after("\r") }

pub fn on_app(app: App) -> Window { Window.new(Screen { app }, (80, 24)).after("\r") }

pub fn on_picture(picture: [Str], oat_spots: List<Spot> = []) -> Window {
  on_app(App.on_dish(0, dish_of(picture), oat_spots))
}

// The keys arrive in one burst.
pub fn Window.after(take self, keys: Str) -> Window {
  @session.send_keys(keys)
  @frame = @session.render((edit provider) => with ui.View = edit provider { show(edit @screen) })
  self
}

// Types the keys that take the cursor there, by way of the middle row, which clears the rim.
pub fn Window.pointing_at(self, spot: Spot) -> Window {
  from = @app().cursor
  @after(
    along(9 - row_of(from), "k", "j")
      + along(column_of(spot) - column_of(from), "h", "l")
      + along(row_of(spot) - 9, "k", "j")
  )
}

fn along(distance: Int, back: Str, forward: Str) -> Text {
  if distance < 0 { back.repeat(-distance) } else { forward.repeat(distance) }
}

pub fn Window.resized(take self, size: (Int, Int)) -> Window {
  @session.resize(size)
  @after("")
}

// Ends the turn with this move of the computer's, whatever it would choose.
pub fn Window.after_reply(take self, reply: [Action]) -> Window {
  @screen.app.finish_turn_with(reply)
  @after("")
}

// Ends this many turns, in each of which the computer passes.
pub fn Window.after_quiet_turns(take self, turns: Int) -> Window {
  for _ in 0..turns { @screen.app.finish_turn_with([]) }
  @after("")
}

pub fn Window.app(self) -> read App { @screen.app }

// The player's food connected, tubes in supply and steps left.
pub fn Window.tally(self) -> (Int, Int, Int) {
  game = @app().game
  (score.connected_food(game.dish, :player), game.dish.supply(:player), game.steps_left)
}

pub fn Window.has_quit(self) -> Bool { @session.has_quit() }

// Both the state and all that's drawn, including its colors and underlining.
pub fn Window.snapshot(self) -> (Screen, List<List<Run>>) { (@screen, @frame.runs()) }

pub fn Window.text(self) -> Text { @frame.text() }

// The line below the dish, which says what's under the cursor.
pub fn Window.caption(self) -> Text { @text().lines()[drawing.rows] }

pub fn Window.key_list(self) -> Text { @text().lines()[min_rows - 1] }

fn Window.sidebar_lines(self) -> List<Text> {
  @text().lines().first_items(drawing.rows).map(line => {
    chars = line.char_list()
    copy chars[min(drawing.columns, chars.size)..].map(char => "{char}").join("").trim()
  })
}

// All that the sidebar says, on one line, so that a sentence can be found even if it wraps.
pub fn Window.sidebar(self) -> Text { @sidebar_lines().join(" ") }

// The sidebar's four lines about a mold.
pub fn Window.standing(self, name: Str) -> List<Text> {
  lines = @sidebar_lines()
  first = lines.find_where(line => line.starts_with("{name} ")) else panic("there's no such mold")
  copy lines[first..first + 4]
}

// Where each of this many presses of Tab leaves the cursor.
pub fn Window.tab_stops(self, presses: Size) -> List<Spot> {
  var window = copy self
  List.filled_by(presses, _ => {
    window = window.after("\t")
    window.app().cursor
  })
}

pub fn Window.has_cursor(self) -> Bool {
  @text().lines().first_items(drawing.rows).any(line => line.has('[') or line.has('{'))
}

// The spots of the dish that are drawn in this color, each with its character.
pub fn Window.marks_in(self, color: Color) -> List<(Spot, Char)> {
  rows = @frame.runs()
    .map(runs => runs.flat_map(run => run.text.char_list().map(char => (char, run.style.color))))
  @app().game.dish.spots_where(cell => cell is not :glass).filter_map(spot => {
    (column, row) = position_of(spot)
    (char, shown) = rows[row][column]
    if shown == color { (spot, char) } else { none }
  })
}

// The spots that are marked for fresh oats.
pub fn Window.oat_marks(self) -> List<Spot> {
  rows = @text().lines().map(line => line.char_list())
  @app().game.dish.spots_where(cell => cell is not :glass).filter(spot => {
    (column, row) = position_of(spot)
    rows[row][column - 1] == '»' and rows[row][column + 1] == '«'
  })
}

fn position_of(spot: Spot) -> (Int, Int) { (2 * column_of(spot) + 3, row_of(spot) + 1) }

fn render_frame(edit session: ui.Session, edit screen: Screen) -> Frame {
  session.render((edit provider) => with ui.View = edit provider { show(edit screen) })
}

fn render(edit session: ui.Session, edit screen: Screen) -> Text {
  render_frame(edit session, edit screen).text()
}

// Returns the state and the text on the screen after these keys are typed on dish 1.
fn after_typing(keys: Str) -> (App, Text) {
  var screen = Screen.new(1), session = ui.Session.new((80, 24))
  session.send_keys("\r{keys}")
  text = render(edit session, edit screen)
  (screen.app, text)
}

fn screen_after(keys: Str) -> Text { after_typing(keys).1 }

// Returns the screen after these keys are typed on the dish in the picture.
fn frame_after(picture: [Str], keys: Str) -> Frame {
  frame_of(App.on_dish(0, dish_of(picture)), keys)
}

fn frame_of(app: App, keys: Str = "") -> Frame {
  var screen = Screen { app }, session = ui.Session.new((80, 24))
  session.send_keys("\r{keys}")
  render_frame(edit session, edit screen)
}

fn app_after(app: App, keys: Str) -> App {
  var screen = Screen { app }, session = ui.Session.new((80, 24))
  session.send_keys("\r{keys}")
  _ = render(edit session, edit screen)
  screen.app
}

// Ends this many turns, in each of which the computer passes.
fn after_quiet_turns(take app: App, turns: Int) -> App {
  for _ in 0..turns { app.finish_turn_with([]) }
  app
}

test "the arrows and h, j, k and l move the cursor" {
  start = App.new(1).cursor
  expect after_typing(each("\x1b[C\x1b[C\x1b[B", "llj")).0.cursor == start + 2 + 19
  expect after_typing(each("\x1b[D\x1b[A", "hk")).0.cursor == start - 1 - 19
}

test "Space grows, s salts and u undoes" {
  expect screen_after("j ").contains("[●]") and screen_after("js").contains("[◆]")
  expect screen_after("j u") == screen_after("j")
}

test "u and Backspace undo one action at each press" {
  undo = each("u", "\x7f", "\x08")
  expect screen_after("j j h {undo}") == screen_after("j j h")
  expect screen_after("j j h {undo.repeat(2)}") == screen_after("j jh")
  expect screen_after("j j h {undo.repeat(3)}") == screen_after("jjh")
  expect screen_after("j j h {undo.repeat(4)}").contains("There's nothing to undo")
}

test "Enter and p end the turn" { expect after_typing("j \rpp").0.game.turns_played == 3 }

test "Ctrl-J leaves the opening help page, and ends a turn" {
  var screen = Screen.new(1), session = ui.Session.new((80, 24))
  session.send_keys("\n")
  expect render(edit session, edit screen).contains("Turn 1 of 15")

  session.send_keys("\t \n")
  expect render(edit session, edit screen).contains("Turn 2 of 15")
}

test "wherever the keys have led, Ctrl-J does just what Enter does" (choices: [u8; 8]) {
  keys = ["\t ", "js", "u", "\r", "?", "r", "q"]
  var screens = List.filled_by(2, _ => Screen.new(1))
  var sessions = List.filled_by(2, _ => ui.Session.new((80, 24)))
  for choice in choices {
    sessions[0].send_keys("{keys[choice % keys.size]}\r")
    sessions[1].send_keys("{keys[choice % keys.size]}\n")
    expect render(edit sessions[0], edit screens[0]) == render(edit sessions[1], edit screens[1])
    expect screens[0] == screens[1]
  }
}

test "a key that's refused says why, until the next key" {
  expect screen_after("s").contains("Salt only goes on")
  expect not screen_after("sj").contains("Salt only goes on")
}

test "Space says at once that the move is used up, and one undo takes back what it grew" {
  (app, screen) = after_typing("llllllljj ")
  expect app.cursor == place(9, 9) and app.game.dish.supply(:player) == 8
  expect screen.contains("Your move is used up.")
  expect screen_after("llllllljj u") == screen_after("llllllljj")
}

test "Space says at once that it has run out of tubes" {
  var app = App.new(1)
  for _ in 0..6 { app = after_quiet_turns(app_after(app, "\t "), 1) }
  expect app.game.dish.supply(:player) == 2

  keys = keys_between(app.cursor, place(18, 9)) + " "
  game = app_after(app, keys).game
  expect game.dish.supply(:player) == 0 and game.steps_left == 1
  expect frame_of(app, keys).text().contains("You're out of tubes.")
}

test "the spot under the cursor is described" {
  (keys, description) = each(
    ("", "Your flake, with 1 food."),
    ("l", "Your tube. It's on a shortest route, so it's fed."),
    ("lls", "Salt. Nothing will grow here."),
    ("llsh", "Your tube. Unless it's fed, it withers in 3 turns."),
    ("hh", "Bare agar, 2 steps and 2 tubes away."),
    ("lllllljj", "Bare agar, 3 steps and 3 tubes away."),
    ("llllllljj", "A free flake with 5 food, 4 steps and 3 tubes away."),
  )
  expect screen_after(keys).contains(description)
}

test "a mold that's cut in two is told so, and is still warned of deadlines" {
  expect screen_after("lls").contains("in pieces")
  expect screen_after("lls\rp").contains("will wither")
  expect screen_after("lls\r{"p".repeat(10)}").contains("last turn for salt")
}

// The keys that take the cursor from one spot to another, by way of the middle row.
fn keys_between(from: Spot, to: Spot) -> Text {
  along(9 - row_of(from), "k", "j")
    + along(column_of(to) - column_of(from), "h", "l")
    + along(row_of(to) - 9, "k", "j")
}

test "wherever the cursor is on a dish in pieces, every message shows whole" (
  seed: u32,
  choice: u8,
) {
  app = App.on_dish(0, playable_dish(seed))
  spots = app.game.dish.spots_where(cell => cell.is_tube_of(:player) or cell is :flake(_, _))
  keys = keys_between(app.cursor, spots[choice % spots.size])
  for key in ["", " ", " p", "s", "x"] { expect not frame_of(app, keys + key).text().contains("…") }
}

test "it says when a flake can be stolen, nothing can be reached, or tubes are short" {
  expect frame_after(["P.C"], "\t")
    .text()
    .contains("You can steal this flake with 1 food, 2 steps and 1 tube away.")
  expect frame_after(corridor, "\t").text().contains("There are no flakes left that you can reach.")
  expect frame_after(corridor, "kkll").text().contains("Bare agar, out of your reach.")
  expect frame_after(["Ppppppppppp", "..........p", "Ppppppppppp"], "")
    .text()
    .contains("Aim at an oat")
  expect frame_after(["Pppppppppppp", "...........p", ".Ppppppppppp"], "")
    .text()
    .contains("Tubes are short.")
}

test "a player with no tubes isn't told to lay a shortcut" {
  screen = frame_after(all_tubes_fed, "j ").text()
  expect screen.contains("You're out of tubes.") and not screen.contains("shortcut")
}

test "a player isn't told to use salt once the dish is too dry for it" {
  screen = frame_after(all_tubes_fed, "{"p".repeat(12)}ls").text()
  expect screen.contains("too dry for salt") and not screen.contains("a branch")
}

test "the last turn for salt is only announced until the player has moved" {
  (keys, is_announced) = each(("", true), ("js", false), ("jsu", true), ("jsu ", false))
  screen = frame_of(after_quiet_turns(App.new(1), 11), keys).text()
  expect screen.contains("This is the last turn for salt.") == is_announced
}

test "the longest advice shows whole" {
  app = after_quiet_turns(App.on_dish(0, dish_of(all_tubes_fed[..2] + ["...Pppppppppp"])), 1)
  screen = frame_of(app).text()
  expect screen.contains("A shortcut,") and screen.contains("would starve some back.")
  expect not screen.contains("…")
}

test "Tab goes through the free flakes from the nearest, and comes round again" {
  expect screen_after("\t").contains("A free flake with 2 food, 2 steps and 1 tube away.")
  expect Set.of(List.filled_by(19, tabs => after_typing("\t".repeat(tabs + 1)).0.cursor)).size == 19
  expect screen_after("\t".repeat(20)) == screen_after("\t")
}

test "whatever keys are pressed, everything fits on the screen" (dish: u32, choices: [u8; 24]) {
  var screen = Screen.new(dish), session = ui.Session.new((80, 24))
  _ = render(edit session, edit screen)
  for choice in choices {
    events = session.active_events()
    session.send_event(events[choice % events.size])
    expect not render(edit session, edit screen).contains("…")
    expect screen.app.game.mover == :player
    if session.has_quit() { return }
  }
}

// Plays each turn's keys and then its reply, whatever the computer would choose today.
fn replayed(number: u32, turns: [(Str, List<Action>)]) -> App {
  var app = App.new(number)
  for (keys, reply) in turns {
    app = app_after(app, keys)
    app.finish_turn_with(reply)
  }

  app
}

fn growing(places: [(Int, Int)]) -> List<Action> {
  places.map(((column, row)) => Action.grow(place(column, row)))
}

test "the computer plays on when its only flake is stolen" {
  start = replayed(358, [
    ("xllllljj l ", [Action.let_go(place(17, 10))] + growing([(12, 8), (11, 8)])),
    ("k l l ", growing([(11, 7), (10, 7), (9, 7)])),
    ("hhk k k ", [Action.let_go(place(16, 7))] + growing([(11, 6), (11, 5)])),
    ("hhhhhjjjjjxlllll j ", growing([(9, 6), (9, 5), (8, 5)])),
    ("kkkkkkk k k ", [:salt(place(7, 12))]),
  ])
  robbed = app_after(start, "lljjjjj l l ")
  expect robbed.game.dish.spots_where(cell => cell.owner() == :computer)
    == [place(8, 5), place(9, 5), place(9, 6)]
  expect app_after(robbed, "\r").game.dish.body(:computer).has(true)
  expect score.connected_food(app_after(robbed, "\r{"p".repeat(9)}").game.dish, :computer) > 0
}

test "the computer waits for the tubes to rejoin its pieces, though it could gain at once" {
  start = replayed(7103, [
    ("klll k jjjjll ", growing([(12, 9), (11, 9), (10, 9)])),
    ("l l l ", growing([(14, 12), (14, 13), (10, 8)])),
    ("kkkkkhhhhh h h ", growing([(10, 7), (10, 6), (10, 5)])),
    ("jjjjllllll k jjjl ", [Action.let_go(place(17, 7))] + growing([(10, 10), (10, 11)])),
    ("kkkkh k k ", growing([(9, 11), (8, 11), (7, 11)])),
    ("jjjjjjjjhhhhh j j ", growing([(7, 12), (6, 12), (5, 12)])),
    ("kkkkkklll ", growing([(12, 10), (11, 7), (8, 12)])),
    ("", growing([(8, 13), (10, 12), (10, 13)])),
    ("", growing([(10, 14), (16, 12), (16, 13)])),
    ("jjlllls", growing([(11, 10), (11, 11), (16, 14)])),
    ("jls", [:let_go(place(16, 14))]),
    ("klls", []),
  ])
  waiting = app_after(start, "jjjjhhhhhhhhhhh h \r")
  expect waiting.game.turns_played == 13 and waiting.last_reply == []
  expect score.connected_food(app_after(waiting, "pp").game.dish, :computer) == 30
}
