// The two pages of the help.
import ../view { on_dish, started_on }

test "the rules come first, fit the screen, and can be read again" {
  rules = started_on(1).text()
  expect rules.contains("ties count") and rules.contains("this one.") and not rules.contains("…")
  expect rules.contains("Rejoin") and rules.contains("from your main piece.")

  start = on_dish(1)
  expect start.after("?").text() == rules and start.after("j ??").text() == start.after("j ").text()
}

test "Tab turns to the rules for letting go and fresh oats, which fit the screen too" {
  first = on_dish(1).after("?")
  expect first.text().contains("x lets go") and first.text().contains("tab letting go")

  rules = first.after("\t").text()
  expect rules.contains("press x.") and rules.contains("turns 5, 8 and 11")
  expect rules.contains("On salt, it's lost.") and not rules.contains("…")
  expect first.after(each("\t\t", "\t\r?")).text() == first.text()
  expect first.after("\t\r").text() == on_dish(1).text()
}

test "the keys for play do nothing in the help, and Space or Escape only closes it" {
  aiming = on_dish(1).after("\t")
  reading = aiming.after("?psxujnr")
  expect reading.snapshot() == aiming.after("?").snapshot()
  expect reading.after(each(" ", "\x1b")).snapshot() == aiming.snapshot()
}

test "[ and ] are listed on both pages of the help, and explained on the second" {
  expect on_dish(1).after("?").key_list()
    == "enter play  tab letting go and fresh oats  [ previous dish  ] next dish  q quit"

  second = on_dish(1).after("?\t")
  expect second.key_list() == "enter play  tab first page  [ previous dish  ] next dish  q quit"
  expect second.text().contains("] goes to the dish") and second.text().contains("they ask first.")
}
