import ./grid { spot_at, steps_between }

// In these pictures, O is a flake, # a tube that should be fed and x a tube that shouldn't.
fn is_fed_as_drawn(picture: [Str]) -> Bool {
  var body: Region = [false; area], flakes = List<Spot>(), tubes = List<(Spot, Bool)>()
  for row, line in picture {
    for column, mark in line.bytes {
      spot = spot_at(column, row) else panic("the picture is too large")
      body[spot] = mark != '.'
      if mark == 'O' { flakes.push(spot) }
      if mark is '#' | 'x' { tubes.push((spot, mark == '#')) }
    }
  }

  fed = fed_region(body, flakes)
  tubes.all(((spot, is_fed)) => fed[spot] == is_fed)
}

test "a winding route is fed while it's the only one" {
  expect is_fed_as_drawn(["O.O", "#.#", "###"])
}

test "a shortcut starves the long way round" { expect is_fed_as_drawn(["O#O", "x.x", "xxx"]) }

test "routes that tie are all fed" {
  expect is_fed_as_drawn(["O##", "#.#", "##O"])
  expect is_fed_as_drawn(["O##", "###", "##O"])
}

test "the long way round is fed if another flake needs it" {
  expect is_fed_as_drawn(["O#O", "#.#", "#O#"])
}

test "dead ends and stray tubes aren't fed" { expect is_fed_as_drawn(["O##Ox", ".x...", "...xx"]) }

test "one flake feeds nothing" { expect is_fed_as_drawn(["Oxx", "x.x", "xxx"]) }

test "each part of a cut mold feeds itself" { expect is_fed_as_drawn(["O#Ox.xO#O"]) }

test "a route doesn't cut corners, or wrap around the grid" {
  expect is_fed_as_drawn(["Ox..", "..xO"])
  expect is_fed_as_drawn([".................Ox", "xO"])
}

// Adds every route that begins with `route` and visits no spot twice.
fn add_routes(spots: [Spot], route: List<Spot>, edit routes: List<List<Spot>>) {
  routes.push(route)
  for next in spots {
    if steps_between(route[route.size - 1], next) == 1 and not route.has(next) {
      add_routes(spots, route + [next], edit routes)
    }
  }
}

// The spec's words, by brute force.
fn fed_by_listing_routes(spots: [Spot], flakes: [Spot]) -> Set<Spot> {
  var fed = Set<Spot>()
  for start in flakes {
    var routes = List<List<Spot>>()
    add_routes(spots, [start], edit routes)
    for end in flakes.filter(flake => flake != start) {
      between = routes.filter(route => route.last() == end)
      shortest = between.map(route => route.size).min() else continue
      for route in between {
        if route.size == shortest { fed.extend(route) }
      }
    }
  }

  fed
}

type Patch = gap | tube | another_tube | flake

test "agrees with listing every route" (patch: [Patch; 16]) {
  var body: Region = [false; area], spots = List<Spot>(), flakes = List<Spot>()
  for at, kind in patch {
    spot = spot_at(at % 4, at / 4) else panic("the patch fits in the grid")
    body[spot] = kind is not :gap
    if kind is not :gap { spots.push(spot) }
    if kind is :flake { flakes.push(spot) }
  }

  fed = fed_region(body, flakes)
  expected = fed_by_listing_routes(spots, flakes)
  for spot in 0..area { expect fed[spot] == expected.has(spot) }
}
