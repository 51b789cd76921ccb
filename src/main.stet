// oats [--dish NUMBER]
//
// Plays Oats for the Slime Mold on the terminal until the user quits.
import cli
import io
import screen_io { ScreenIo }
import terminal
import extra/term_ui as ui
import ./setup
import ./view { Screen }

// Oats for the Slime Mold: a contest for food, in which only your shortest routes survive.
data Options {
  dish: u32?,  // play the dish with this number, and not a random one
}

Options is cli.Cli { dish as "--dish NUMBER" }

// How long the program has to finish after a signal such as SIGTERM.
const time_to_stop = 5s

// Takes over the terminal, runs the view until it ends, and then puts the terminal back.
fn run_on_screen(edit state: Screen) -> ui.Ending {
  (ending, received) = terminal.full_screen(time_to_stop, screen => with ScreenIo = screen.io() {
    ui.run(
      edit state,
      ui.Options { uses_mouse: false },
      (edit draft, edit provider) => with ui.View = edit provider { view.show(edit draft) },
    )
  })

  // If a signal stopped the program, it exits by that signal once main has returned.
  if received is some(signal) { Signals.exit_with_signal(signal) }
  ending
}

fn main() -> u8 {
  options = cli.read<Options>("oats") catch e { return cli.report(e) }
  var state = Screen.new(options.dish else setup.random_number())
  ending = run_on_screen(edit state) catch e {
    return io.report(1, "oats: can't use the terminal: {e}")
  }

  match ending {
    :quit => 0
    :interrupted => 130  // as a shell reports Ctrl-C
  }
}
