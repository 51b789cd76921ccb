// Types into the built program, PROGRAM, on a terminal of its own, and checks what it draws.
// It plays one whole game, times the replies, and leafs through the dishes. Whole screens are
// tested in src/screens/.
import exec
import net
import settings
import tasks
import extra/tui

// Plays the program's output on `screen`, which is a terminal emulator, until that shows `text`.
fn wait_for(terminal: net.Conn, edit screen: tui.Pane, text: Str) {
  while not screen.frame(0).text().contains(text) {
    output = tasks.limit_waits(10s, () => terminal.next()) catch _ { none }
    _ = screen.push(output else panic("it didn't show {text}, but {screen.frame(0).text()}"))
  }
}

fn dish_number(screen: tui.Pane) -> Int? {
  text = screen.frame(0).text()
  rest = try text.cut_text("Dish ").1
  rest.cut('\n').0.to_int()
}

fn main() {
  program = settings.program("PROGRAM") else panic("PROGRAM isn't set")
  options = exec.Start {
    input: :terminal,
    output: :terminal,
    rows: 24,
    columns: 80,
    input_permit: exec.any_input(),
  }

  :started(child) = exec.start(program, options) else panic("it didn't start")
  terminal = Exec.stream(child, :input) else panic("it has no terminal")
  var screen = tui.Pane.new(80, 24, 0)
  wait_for(terminal, edit screen, "ties count")
  terminal.add("\r".bytes)
  wait_for(terminal, edit screen, "Turn 1 of 15")
  terminal.add("\t \r".bytes)
  wait_for(terminal, edit screen, "Turn 2 of 15")
  for turn in 2..=15 {
    start = Clock.monotonic()
    terminal.add("p".bytes)
    next = if turn < 15 { "Turn {turn + 1} of 15" } else { "The dish has dried out." }
    wait_for(terminal, edit screen, next)
    if Clock.monotonic() - start > 500ms { panic("the computer was slow to reply in turn {turn}") }
  }

  number = dish_number(screen) else panic("it didn't show the dish's number")
  terminal.add("]".repeat(500).bytes)
  wait_for(terminal, edit screen, "Dish {number + 500}\n")
  terminal.add("[".repeat(500).bytes)
  wait_for(terminal, edit screen, "Dish {number}\n")

  terminal.add("q".bytes)

  // Read to the end, since it can't end while the terminal's buffer is full.
  while tasks.limit_waits(10s, () => terminal.next()) is not none {}
  if not exec.wait_for_end(child) is :exited(0) { panic("it didn't end cleanly") }
}
