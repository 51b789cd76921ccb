// Runs the view with no terminal. The tests that use this are in screens/, by subject.
import extra/tui { Color, Frame, Run }
import ./game { Action }
import ./grid { Spot, column_of, row_of }
import ./pictures { dish_of }
import ./score

// The program in a window. Each step returns a new Window, so a test can go on from an earlier one.
pub type Window { screen: Screen, session: ui.Session, pub readonly frame: Frame }

fn Window.new(screen: Screen, size: (Int, Int)) -> Window {
  Window { screen, session: ui.Session.new(size), frame: Frame.new(size) }.redrawn()
}

fn Window.redrawn(take self) -> Window {
  @frame = @session.render((edit provider) => with ui.View = edit provider { show(edit @screen) })
  self
}

// As `--dish` starts it, with the help showing.
pub fn started_on(number: u32, size: (Int, Int) = (80, 24)) -> Window {
  Window.new(Screen.new(number), size)
}

// This and the next two are in play, with the help closed.
pub fn on_dish(number: u32) -> Window { started_on(number).after("\r") }

pub fn on_app(app: App) -> Window { Window.new(Screen { app }, (80, 24)).after("\r") }

pub fn on_picture(picture: [Str], oat_spots: List<Spot> = []) -> Window {
  on_app(App.on_dish(0, dish_of(picture), oat_spots))
}

// The keys arrive in one burst.
pub fn Window.after(take self, keys: Str) -> Window {
  @session.send_keys(keys)
  @redrawn()
}

// Types the keys that take the cursor there, by way of the middle row, which clears the rim.
pub fn Window.pointing_at(self, spot: Spot) -> Window {
  from = @app().cursor
  @after(
    along(9 - row_of(from), "k", "j")
      + along(column_of(spot) - column_of(from), "h", "l")
      + along(row_of(spot) - 9, "k", "j")
  )
}

fn along(distance: Int, back: Str, forward: Str) -> Text {
  if distance < 0 { back.repeat(-distance) } else { forward.repeat(distance) }
}

pub fn Window.resized(take self, size: (Int, Int)) -> Window {
  @session.resize(size)
  @redrawn()
}

// Ends the turn with this move of the computer's, whatever it would choose.
pub fn Window.after_reply(take self, reply: [Action]) -> Window {
  @screen.app.finish_turn_with(reply)
  @redrawn()
}

// Ends this many turns, in each of which the computer passes.
pub fn Window.after_quiet_turns(take self, turns: Int) -> Window {
  for _ in 0..turns { @screen.app.finish_turn_with([]) }
  @redrawn()
}

pub fn Window.app(self) -> read App { @screen.app }

// The player's food connected, tubes in supply and steps left.
pub fn Window.tally(self) -> (Int, Int, Int) {
  game = @app().game
  (score.connected_food(game.dish, :player), game.dish.supply(:player), game.steps_left)
}

pub fn Window.has_quit(self) -> Bool { @session.has_quit() }

// Both the state and all that's drawn, including its colors and underlining.
pub fn Window.snapshot(self) -> (Screen, List<List<Run>>) { (@screen, @frame.runs()) }

pub fn Window.text(self) -> Text { @frame.text() }

// The line below the dish, which says what's under the cursor.
pub fn Window.caption(self) -> Text { @text().lines()[drawing.rows] }

pub fn Window.key_list(self) -> Text { @text().lines()[min_rows - 1] }

fn Window.sidebar_lines(self) -> List<Text> {
  @text().lines().first_items(drawing.rows).map(line => {
    chars = line.char_list()
    copy chars[min(drawing.columns, chars.size)..].map(char => "{char}").join("").trim()
  })
}

// All that the sidebar says, on one line, so that a sentence can be found even if it wraps.
pub fn Window.sidebar(self) -> Text { @sidebar_lines().join(" ") }

// The sidebar's four lines about a mold.
pub fn Window.standing(self, name: Str) -> List<Text> {
  lines = @sidebar_lines()
  first = lines.find_where(line => line.starts_with("{name} ")) else panic("there's no such mold")
  copy lines[first..first + 4]
}

// Where each of this many presses of Tab leaves the cursor.
pub fn Window.tab_stops(self, presses: Size) -> List<Spot> {
  var window = copy self
  List.filled_by(presses, _ => {
    window = window.after("\t")
    window.app().cursor
  })
}

pub fn Window.has_cursor(self) -> Bool {
  @text().lines().first_items(drawing.rows).any(line => line.has('[') or line.has('{'))
}

// The spots of the dish that are drawn in this color, each with its character.
pub fn Window.marks_in(self, color: Color) -> List<(Spot, Char)> {
  rows = @frame.runs()
    .map(runs => runs.flat_map(run => run.text.char_list().map(char => (char, run.style.color))))
  @app().game.dish.spots_where(cell => cell is not :glass).filter_map(spot => {
    (column, row) = position_of(spot)
    (char, shown) = rows[row][column]
    if shown == color { (spot, char) } else { none }
  })
}

// The spots that are marked for fresh oats.
pub fn Window.oat_marks(self) -> List<Spot> {
  rows = @text().lines().map(line => line.char_list())
  @app().game.dish.spots_where(cell => cell is not :glass).filter(spot => {
    (column, row) = position_of(spot)
    rows[row][column - 1] == '»' and rows[row][column + 1] == '«'
  })
}

fn position_of(spot: Spot) -> (Int, Int) { (2 * column_of(spot) + 3, row_of(spot) + 1) }

test "whatever keys are pressed, everything fits on the screen" (dish: u32, choices: [u8; 24]) {
  var window = started_on(dish)
  for choice in choices {
    events = window.session.active_events()
    window.session.send_event(events[choice % events.size])
    window = window.redrawn()
    expect not window.text().contains("…")
    expect window.app().game.mover == :player
    if window.has_quit() { return }
  }
}
