// What the screen shows, and what each key does.
import extra/term_ui as ui
import extra/tui { Key, Style }
import ./app { App }
import ./caption
import ./drawing { Marks }
import ./grid { Direction }
import ./help
import ./setup
import ./sidebar
import ./trails { Aim }

const cursor_keys: [(Key, Key, Direction); 4] = [
  (:up, :char('k'), :up),
  (:down, :char('j'), :down),
  (:left, :char('h'), :left),
  (:right, :char('l'), :right),
]

const min_columns = drawing.columns + 2 + sidebar.columns
const min_rows = drawing.rows + 3

const exit_question = "Give up this game?"

type Exit = quit | new_dish | retry | previous_dish | next_dish

pub type Screen {
  app: App,
  is_showing_help: Bool = true,
  help_page: help.Page = :basics,
  // What the player is being asked to confirm.
  pending_exit: Exit? = none,
}

pub fn Screen.new(dish_number: u32) -> Screen {
  claim result.app.dish_number == dish_number and result.app.game.turns_played == 0

  Screen { app: App.new(dish_number) }
}

// This runs again after every key, so it changes the state only inside a handler.
pub fn show(edit screen: Screen) {
  // No key quits or opens a dish except by `leave_game`, which insists on the question.
  claim never uses ui.quit except [leave_game]
  claim never uses App.on_dish except [leave_game]

  ui.with_size((columns, rows) => {
    if columns < min_columns or rows < min_rows {
      show_too_small(edit screen)
    } else if screen.is_showing_help {
      show_help(edit screen)
    } else {
      show_game(edit screen)
    }
  })
}

// There may be no room for a dialog, so the question takes the whole window. It fits 20 by 2.
fn show_too_small(edit screen: Screen) {
  if screen.pending_exit == :quit {
    ui.label(exit_question)
    ui.label("y quit  n go on")
    handle_answer(edit screen, :quit)
  } else {
    ui.text("The dish needs a window of {min_columns} by {min_rows}. Enlarge it, or press q.")
    if ui.is_pressed(:char('q')) { ask_to_exit(edit screen, :quit) }
  }
}

fn show_help(edit screen: Screen) {
  help.show(screen.help_page)
  ui.spacer()
  if is_enter_pressed("play") { screen.is_showing_help = false }
  for key in [Key.escape, Key.char(' '), Key.char('?')] {
    if ui.is_pressed(key) { screen.is_showing_help = false }
  }

  other_page = if screen.help_page is :basics { "letting go and fresh oats" } else { "first page" }
  if ui.is_pressed(:tab, help: other_page) { screen.help_page = screen.help_page.other() }
  handle_flip_keys(edit screen, are_listed: true)
  if ui.is_pressed(:char('q'), help: "quit") { ask_to_exit(edit screen, :quit) }
  ui.key_help()
  confirm_exit(edit screen)
}

fn show_game(edit screen: Screen) {
  is_over = screen.app.game.is_over()
  aim = screen.app.aim()
  ui.row(height: :fixed(drawing.rows), gap: 2, () => {
    show_dish(screen.app, aim)
    ui.column(width: :fixed(sidebar.columns), () => sidebar.show(screen.app, aim))
  })

  ui.label(if is_over { "" } else { caption.of_cursor(screen.app, aim) })
  show_message(screen.app)

  if not is_over { handle_play_keys(edit screen.app) }

  // These four always work, but there's only room to list them once the game is over.
  if ui.is_pressed(:char('n'), help: if is_over { "new dish" } else { "" }) {
    ask_to_exit(edit screen, :new_dish)
  }

  if ui.is_pressed(:char('r'), help: if is_over { "retry this dish" } else { "" }) {
    ask_to_exit(edit screen, :retry)
  }

  handle_flip_keys(edit screen, are_listed: is_over)

  if ui.is_pressed(:char('?'), help: "help") {
    screen.is_showing_help = true
    screen.help_page = :basics
  }

  if ui.is_pressed(:char('q'), help: "quit") { ask_to_exit(edit screen, :quit) }
  ui.key_help()
  confirm_exit(edit screen)
}

fn show_message(app: App) {
  if app.complaint.is_empty() {
    ui.label(app.last_report, style: Style { color: drawing.look_of(:computer).color })
  } else {
    ui.label(app.complaint, style: Style { color: :red, bold: true })
  }
}

fn handle_flip_keys(edit screen: Screen, are_listed: Bool) {
  if ui.is_pressed(:char('['), help: if are_listed { "previous dish" } else { "" }) {
    ask_to_exit(edit screen, :previous_dish)
  }

  if ui.is_pressed(:char(']'), help: if are_listed { "next dish" } else { "" }) {
    ask_to_exit(edit screen, :next_dish)
  }
}

fn ask_to_exit(edit screen: Screen, exit: Exit) {
  if screen.app.is_mid_game() { screen.pending_exit = exit } else { leave_game(edit screen, exit) }
}

fn confirm_exit(edit screen: Screen) {
  exit = screen.pending_exit else return
  ui.dialog("exit", exit_question, width: :fixed(34), () => {
    handle_answer(edit screen, exit)
    ui.key_help()
  })
}

fn handle_answer(edit screen: Screen, exit: Exit) {
  proved require screen.pending_exit == exit

  if ui.is_pressed(:char('y'), help: "give up") { leave_game(edit screen, exit) }
  if ui.is_pressed(:char('n'), help: "keep playing") or ui.is_pressed(:escape) {
    screen.pending_exit = none
  }
}

fn leave_game(edit screen: Screen, exit: Exit) {
  // A game that's under way is only left in the way that the player has been asked about.
  proved require not screen.app.is_mid_game() or screen.pending_exit == exit

  claim if exit is :previous_dish { has_just_opened(screen, old screen.app.dish_number - 1) }
  claim if exit is :next_dish { has_just_opened(screen, old screen.app.dish_number + 1) }

  screen.pending_exit = none
  match exit {
    :quit => ui.quit()
    :new_dish => open_dish(edit screen, setup.random_number())
    :retry => open_dish(edit screen, screen.app.dish_number)
    :previous_dish => open_dish(edit screen, screen.app.dish_number -% 1)
    :next_dish => open_dish(edit screen, screen.app.dish_number +% 1)
  }
}

// The game is just as `--dish` starts it, with nothing in front of it. The numbers go round.
spec fn has_just_opened(screen: Screen, number: Int) -> Bool {
  screen.app.dish_number == number.floor_mod(4_294_967_296)
    and identical(screen.app, Screen.new(screen.app.dish_number).app)
    and not screen.is_showing_help
    and screen.pending_exit is none
}

// Starts over as `--dish` would, but with the help closed.
fn open_dish(edit screen: Screen, number: u32) {
  screen = Screen { ..Screen.new(number), is_showing_help: false }
}

fn show_dish(app: App, aim: Aim) {
  marks = if app.game.is_over() {
    Marks { reply: app.last_reply }
  } else {
    Marks { cursor: app.cursor, trail: aim.trail else [], reply: app.last_reply }
  }

  ui.canvas(width: :fixed(drawing.columns), (edit frame) => {
    frame.put_frame(0, 0, drawing.draw(app.game, marks))
  })
}

fn handle_play_keys(edit app: App) {
  for (arrow, letter, direction) in cursor_keys {
    if ui.is_pressed(arrow) or ui.is_pressed(letter) { app.move_cursor(direction) }
  }

  if ui.is_pressed(:tab, help: "aim") { app.point_at_next_flake() }
  if ui.is_pressed(:char(' '), help: "grow") { app.grow() }
  if ui.is_pressed(:char('s'), help: "salt") { app.drop_salt() }
  if ui.is_pressed(:char('x'), help: "let go") { app.let_go() }
  if ui.is_pressed(:char('u'), help: "undo") or is_backspace_pressed() { app.undo() }
  if is_enter_pressed("end") { app.end_turn() }
  if ui.is_pressed(:char('p'), help: "pass") { app.pass() }
}

// Some terminals send Ctrl-J for Enter.
fn is_enter_pressed(purpose: Str) -> Bool {
  ui.is_pressed(:enter, help: purpose) or ui.is_pressed(:char('j'), :ctrl)
}

// Some terminals send Ctrl-H for Backspace.
fn is_backspace_pressed() -> Bool {
  ui.is_pressed(:backspace) or ui.is_pressed(:char('h'), :ctrl)
}
