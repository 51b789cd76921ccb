// What the screen shows, and what each key does.
import extra/term_ui as ui
import extra/tui { Key, Style }
import ./app { App }
import ./drawing { Marks }
import ./grid { Direction }
import ./sidebar

const cursor_keys: [(Key, Key, Direction); 4] = [
  (:up, :char('k'), :up),
  (:down, :char('j'), :down),
  (:left, :char('h'), :left),
  (:right, :char('l'), :right),
]

// This runs again after every key, so it changes the state only inside a handler.
pub fn show(edit app: App) {
  ui.row(height: :fixed(drawing.rows), gap: 2, () => {
    show_dish(app)
    ui.column(width: :fixed(sidebar.columns), () => sidebar.show(app))
  })

  ui.label(if app.game.is_over() { "" } else { sidebar.describe_cursor(app) })
  ui.label(app.complaint, style: Style { color: :red, bold: true })
  if not app.game.is_over() { handle_play_keys(edit app) }
  if ui.is_pressed(:char('q'), help: "quit") { ui.quit() }
  ui.key_help()
}

fn show_dish(app: App) {
  marks = if app.game.is_over() {
    Marks {}
  } else {
    Marks {
      cursor: app.cursor,
      trail: app.trail() else [],
      fresh: app.last_reply.map(action => action.spot()),
    }
  }

  ui.canvas(width: :fixed(drawing.columns), (edit frame) => {
    frame.put_frame(0, 0, drawing.draw(app.game, marks))
  })
}

fn handle_play_keys(edit app: App) {
  for (arrow, letter, direction) in cursor_keys {
    if ui.is_pressed(arrow) or ui.is_pressed(letter) { app.move_cursor(direction) }
  }

  if ui.is_pressed(:char(' '), help: "grow") { app.grow() }
  if ui.is_pressed(:char('s'), help: "salt") { app.drop_salt() }
  if ui.is_pressed(:char('u'), help: "undo") or ui.is_pressed(:backspace) { app.undo() }
  if ui.is_pressed(:enter, help: "end turn") { app.end_turn() }
  if ui.is_pressed(:char('p'), help: "pass") { app.pass() }
}
