// A Session runs the view with no terminal.

fn render(edit session: ui.Session, edit screen: Screen) -> Text {
  session.render((edit provider) => with ui.View = edit provider { show(edit screen) }).text()
}

// Returns the state and the text on the screen after these keys are typed on dish 1.
fn after_typing(keys: Str) -> (App, Text) {
  var screen = Screen.new(1), session = ui.Session.new((80, 24))
  session.send_keys("\r{keys}")
  text = render(edit session, edit screen)
  (screen.app, text)
}

fn screen_after(keys: Str) -> Text { after_typing(keys).1 }

test "the arrows and h, j, k and l move the cursor" {
  start = App.new(1).cursor
  expect after_typing(each("\x1b[C\x1b[C\x1b[B", "llj")).0.cursor == start + 2 + 19
  expect after_typing(each("\x1b[D\x1b[A", "hk")).0.cursor == start - 1 - 19
}

test "Space grows, s salts and u undoes" {
  expect screen_after("j ").contains("[●]") and screen_after("js").contains("[◆]")
  expect screen_after("j u") == screen_after("j")
}

test "u and Backspace undo one action at each press" {
  undo = each("u", "\x7f", "\x08")
  expect screen_after("j j h {undo}") == screen_after("j j h")
  expect screen_after("j j h {undo.repeat(2)}") == screen_after("j jh")
  expect screen_after("j j h {undo.repeat(3)}") == screen_after("jjh")
  expect screen_after("j j h {undo.repeat(4)}").contains("There's nothing to undo")
}

test "Enter and p end the turn" { expect after_typing("j \rpp").0.game.turns_played == 3 }

test "a key that's refused says why, until the next key" {
  expect screen_after("s").contains("Salt only goes on")
  expect not screen_after("sj").contains("Salt only goes on")
}

test "the standings show what a shortcut will starve, before the turn ends" {
  expect screen_after("").contains("13 fed, 0 starving, 11 in supply")

  // These three tubes join the two starting flakes directly.
  screen = screen_after("j j h ")
  expect screen.contains("3 fed, 13 starving, 8 in supply")
  expect screen.contains("You      2 food connected") and screen.contains("Press Enter")
}

test "starved tubes come back to the supply, after a warning" {
  expect screen_after("j j h \rp").contains("13 of your tubes will wither")
  expect screen_after("j j h \rpp").contains("3 fed, 0 starving, 21 in supply")
}

test "the spot under the cursor is described" {
  (keys, description) = each(
    ("", "Your flake, with 1 food."),
    ("l", "Your tube. It's on a shortest route, so it's fed."),
    ("lls", "Salt. Nothing will grow here."),
    ("llsh", "Your tube. Unless it's fed, it withers in 3 turns."),
    ("hh", "Bare agar, 2 steps and 2 tubes away."),
    ("lllllljj", "Bare agar, 3 steps and 3 tubes away."),
    ("llllllljj", "A free flake with 5 food, 4 steps and 3 tubes away."),
  )
  expect screen_after(keys).contains(description)
}

test "a mold that's cut in two is told so, and is still warned of deadlines" {
  expect screen_after("lls").contains("in pieces")
  expect screen_after("lls\rp").contains("will wither")
  expect screen_after("lls\r{"p".repeat(10)}").contains("last turn for salt")
}

test "the end of the game names the winner, and play stops" {
  ending = "p".repeat(15)
  expect screen_after(ending).contains("The computer wins")
  expect screen_after("{ending}j sup\r") == screen_after(ending)
}

test "the rules come first, fit the screen, and can be read again" {
  var screen = Screen.new(1), session = ui.Session.new((80, 24))
  rules = render(edit session, edit screen)
  expect rules.contains("ties count") and rules.contains("this one.") and not rules.contains("…")
  expect screen_after("?") == rules and screen_after("j ??") == screen_after("j ")
}

test "Tab goes through the free flakes from the nearest, and comes round again" {
  expect screen_after("\t").contains("A free flake with 2 food, 2 steps and 1 tube away.")
  expect Set.of(List.filled_by(19, tabs => after_typing("\t".repeat(tabs + 1)).0.cursor)).size == 19
  expect screen_after("\t".repeat(20)) == screen_after("\t")
}

test "a game that's under way is only given up after a yes" {
  key = each("q", "n", "r")
  expect screen_after("p{key}").contains("Give up this game?")
  expect screen_after("p{key}n") == screen_after("p")
}

test "r restarts the dish, and n draws a new one" {
  expect screen_after("pry") == screen_after("")
  expect screen_after("{"p".repeat(15)}r") == screen_after("")

  Random.below.answer_next(77)
  expect after_typing("pny").0 == App.new(77)
}

test "a window that's too small says so, and no move is made unseen" {
  var screen = Screen.new(1), session = ui.Session.new(each((79, 24), (80, 23), (20, 5)))
  session.send_keys("\rp")
  expect render(edit session, edit screen).contains("needs a")
  expect screen.app.game.turns_played == 0

  session.send_keys("q")
  _ = render(edit session, edit screen)
  expect session.has_quit()
}

test "whatever keys are pressed, everything fits on the screen" (dish: u32, choices: [u8; 24]) {
  var screen = Screen.new(dish), session = ui.Session.new((80, 24))
  _ = render(edit session, edit screen)
  for choice in choices {
    events = session.active_events()
    session.send_event(events[choice % events.size])
    expect not render(edit session, edit screen).contains("…")
    expect screen.app.game.mover == :player
    if session.has_quit() { return }
  }
}
