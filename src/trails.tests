import ./pictures { at, dish_of }

test "a trail starts from the nearest part of the mold" {
  trails = Trails.from_body(dish_of(["Ppp..2"]), :player)
  expect trails.to(at(5, 0)) == [at(3, 0), at(4, 0), at(5, 0)]
  expect trails.to(at(1, 0)) is some([])
}

test "a trail goes around salt and the rival, and through a free flake" {
  trails = Trails.from_body(dish_of(["*c*", "P*.", ".1."]), :player)
  expect trails.to(at(2, 1)) == [at(0, 2), at(1, 2), at(2, 2), at(2, 1)]
}

test "there's no trail to a spot that's taken or walled off" {
  trails = Trails.from_body(dish_of(["P.c.", ".*2c", "..C.", "..c."]), :player)
  expect trails.to(each(at(2, 1), at(1, 1), at(2, 2), 0)) is none
}

test "a trail crosses a stray part of the mold for free" {
  trails = Trails.new(dish_of(["P.ppp.P"]), :player, [at(0, 0)])
  expect trails.to(at(6, 0)) == [at(1, 0), at(5, 0)]
}
