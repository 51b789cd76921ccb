// The sidebar's clock, each mold's standing, and the ending.
import ../view { on_dish, on_picture }

test "the clock runs down, and at the end there's no cursor and no caption" {
  start = on_dish(1)
  expect start.sidebar().contains("Turn 1 of 15   {"▰".repeat(15)} ")

  late = start.after("p".repeat(12))
  expect late.sidebar().contains("Turn 13 of 15  ▰▰▰{"▱".repeat(12)} ")
  expect late.has_cursor() and late.caption() != ""

  ending = late.after("ppp")
  expect ending.sidebar().contains("Turn 15 of 15  {"▱".repeat(15)} ")
  expect not ending.has_cursor() and ending.caption() == ""
}

test "the standings show what a shortcut will starve, before the turn ends" {
  expect on_dish(1).text().contains("13 fed, 0 starving, 11 in supply")

  // These three tubes join the two starting flakes directly.
  screen = on_dish(1).after("j j h ").text()
  expect screen.contains("3 fed, 13 starving, 8 in supply")
  expect screen.contains("You      2 food connected") and screen.contains("Press Enter")
}

test "starved tubes come back to the supply, after a warning" {
  warned = on_dish(1).after("j j h \rp")
  expect warned.text().contains("13 of your tubes will wither")
  expect warned.after("p").text().contains("3 fed, 0 starving, 21 in supply")
}

test "the computer's standing follows its own food, tubes and salt" {
  start = on_picture(["PP..C.5"])
  expect start.standing("Computer")[0] == "Computer 0 food connected"
  expect start.after("p").standing("Computer") == [
    "Computer 6 food connected",
    "═{"·".repeat(23)}",
    "1 fed, 0 starving, 23 in supply",
    "Salt ◆◆◆",
  ]

  cut = start.after("pllllls")
  expect cut.standing("Computer")
    == ["Computer 0 food connected", "·".repeat(24), "0 fed, 0 starving, 24 in supply", "Salt ◆◆◆"]
  expect cut.standing("You")
    == ["You      2 food connected", "·".repeat(24), "0 fed, 0 starving, 24 in supply", "Salt ◆◆◇"]
}

test "the end of the game names the winner, and play stops" {
  ending = on_dish(1).after("p".repeat(15))
  expect ending.text().contains("The computer wins")
  expect ending.after("xj sup\r").text() == ending.text()
}

test "each ending is announced with both scores, and not a turn early" {
  endings = ["You win!", "The computer wins.", "It's a draw."]
  (picture, yours, computers, ending) =
    each(("PPP.CC", 3, 2, 0), ("PP.CCC", 2, 3, 1), ("PP.CC", 2, 2, 2), ("P", 0, 0, 2))
  early = on_picture([picture]).after("p".repeat(14))
  last = early.after("p").text()
  for which, words in endings {
    expect not early.text().contains(words) and last.contains(words) == (which == ending)
  }

  expect last.contains("You      {yours} food connected")
  expect last.contains("Computer {computers} food connected")
}
