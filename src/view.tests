// A Session runs the view with no terminal.

// Returns the state and the text on the screen after these keys are typed on dish 1.
fn after_typing(keys: Str) -> (App, Text) {
  var app = App.new(1), session = ui.Session.new((80, 24))
  session.send_keys(keys)
  frame = session.render((edit provider) => with ui.View = edit provider { show(edit app) })
  (app, frame.text())
}

fn screen_after(keys: Str) -> Text { after_typing(keys).1 }

test "the arrows and h, j, k and l move the cursor" {
  start = App.new(1).cursor
  expect after_typing(each("\x1b[C\x1b[C\x1b[B", "llj")).0.cursor == start + 2 + 19
  expect after_typing(each("\x1b[D\x1b[A", "hk")).0.cursor == start - 1 - 19
}

test "Space grows, s salts and u undoes" {
  expect screen_after("j ").contains("[●]") and screen_after("js").contains("[◆]")
  expect screen_after("j u") == screen_after("j")
}

test "Enter and p end the turn" { expect after_typing("j \rpp").0.game.turns_played == 3 }

test "a key that's refused says why, until the next key" {
  expect screen_after("s").contains("Salt only goes on")
  expect not screen_after("sj").contains("Salt only goes on")
}
