import ./pictures { at, dish_of }

test "every piece has a top, but only one with a flake has a network" {
  dish = dish_of(["..p.pp", "P②p...", "....③C"])
  expect tops_of_pieces(dish, :player) == [at(2, 0), at(4, 0), at(4, 2)]
  expect networks(dish, :player).map(network => network.flakes)
    == [[at(0, 1), at(1, 1)], [at(4, 2)]]
}

test "the main piece scores, or else has the richest flake, and of equals is highest and leftmost" {
  (top, bottom, column, row) = each(
    ("⑤p..PP", "......", 4, 0),
    ("PPP...", "..P③..", 2, 2),
    ("Pppp.②", "③.....", 0, 2),
    ("....P②", "PPP...", 4, 0),
    ("P②.PPP", "......", 0, 0),
    ("....③.", "③ppppp", 4, 0),
    ("p.....", ".②.②pp", 1, 2),
  )
  expect main_flake(dish_of([top, "", bottom]), :player) == at(column, row)
}

test "a mold with no flake has no main piece" {
  expect main_flake(dish_of(["pp.p.CC"]), :player) is none
}
