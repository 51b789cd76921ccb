// What's in the dish, and what moves, starving and fresh oats do to it. Turns are in game.stet.
import ./grid { Direction, Spot, area, center, column_of, neighbor, row_of, touches }
import ./routes { Region }

pub const tubes_per_mold = 24

// A tube withers when it has gone unfed for this many turns in a row.
pub const turns_to_wither = 3

pub type Mold = player | computer

pub fn Mold.rival(self) -> Mold {
  if self is :player { :computer } else { :player }
}

pub type Food = Int where 1 <= it <= 5

pub const fresh_oat_food: Food = 5

// The number of turns in a row that a tube has gone unfed.
pub type Hunger = Int where 0 <= it < turns_to_wither

// How long a tube has left unless it's fed, counting the turn that's being played.
pub fn turns_to_live(hunger: Hunger) -> Size { turns_to_wither - hunger }

pub type Cell = glass | agar | salt | tube(Mold, Hunger) | flake(Food, Mold?)

pub fn Cell.owner(self) -> Mold? {
  match self {
    :tube(mold, _) => mold
    :flake(_, owner) => owner
    :glass | :agar | :salt => none
  }
}

pub fn Cell.food(self) -> Int {
  if self is :flake(food, _) { food } else { 0 }
}

pub fn Cell.is_tube_of(self, mold: Mold) -> Bool { self is :tube(owner, _) and owner == mold }

pub fn Cell.is_flake_of(self, mold: Mold) -> Bool { self is :flake(_, owner) and owner == mold }

pub type Dish { pub readonly cells: [Cell; area], supplies: [Size; 2] }
  // No mold ever gains or loses a tube.
  claim @cells.count(cell => cell.is_tube_of(:player)) + @supplies[0] == tubes_per_mold
  claim @cells.count(cell => cell.is_tube_of(:computer)) + @supplies[1] == tubes_per_mold

// A round dish of bare agar.
pub fn Dish.new() -> Dish {
  var cells: [Cell; area] = [:glass; area]
  for spot in 0..area {
    if is_inside_rim(spot) { cells[spot] = :agar }
  }

  Dish { cells, supplies: [tubes_per_mold; 2] }
}

fn is_inside_rim(spot: Spot) -> Bool {
  across = column_of(spot) - column_of(center)
  down = row_of(spot) - row_of(center)
  radius = row_of(center)
  across * across + down * down <= radius * (radius + 1)
}

// The number of tubes that the mold has left to lay.
pub fn Dish.supply(self, mold: Mold) -> Size {
  claim result + @cells.count(cell => cell.is_tube_of(mold)) == tubes_per_mold

  @supplies[Int(mold)]
}

// Whether a tube or a flake of the mold is next to the spot.
pub fn Dish.is_beside(self, mold: Mold, spot: Spot) -> Bool {
  claim result == any next: Spot { touches(spot, next) and @cells[next].owner() == mold }

  Direction.all.any(way => neighbor(spot, way) is some(next) and @cells[next].owner() == mold)
}

// Whether the spot has a flake that's free, or that the rival has nothing beside.
pub fn Dish.is_flake_open_to(self, mold: Mold, spot: Spot) -> Bool {
  :flake(_, holder) = @cells[spot] else return false
  owner = holder else return true
  owner != mold and not @is_beside(owner, spot)
}

pub fn Dish.can_salt(self, spot: Spot) -> Bool { @cells[spot] is :agar | :tube(_, _) }

pub fn Dish.add_flake(edit self, spot: Spot, food: Food) {
  require @cells[spot] is :agar

  @cells[spot] = :flake(food, none)
}

pub fn Dish.take_flake(edit self, mold: Mold, spot: Spot) {
  :flake(food, _) = @cells[spot] else panic("there's no flake to take")
  @cells[spot] = :flake(food, mold)
}

pub fn Dish.free_flake(edit self, spot: Spot) {
  :flake(food, _) = @cells[spot] else panic("there's no flake to free")
  @cells[spot] = :flake(food, none)
}

pub fn Dish.lay_tube(edit self, mold: Mold, spot: Spot) {
  require @cells[spot] is :agar and @supply(mold) > 0

  @cells[spot] = :tube(mold, 0)
  @supplies[Int(mold)] -= 1
}

pub fn Dish.drop_salt(edit self, spot: Spot) {
  require @can_salt(spot)

  if @cells[spot] is :tube(mold, _) { @supplies[Int(mold)] += 1 }
  @cells[spot] = :salt
}

// What's left when fresh oats land on this.
pub spec fn Cell.under_oats(self) -> Cell {
  match self {
    :agar => :flake(5, none)
    :tube(mold, _) => :flake(5, mold)
    else => self
  }
}

pub fn Dish.land_oats(edit self, spot: Spot) {
  claim every s: Spot {
    @cells[s] == if s == spot { (old @cells[s]).under_oats() } else { old @cells[s] }
  }

  match @cells[spot] {
    :agar => @cells[spot] = :flake(fresh_oat_food, none)
    :tube(mold, _) => {
      @cells[spot] = :flake(fresh_oat_food, mold)
      @supplies[Int(mold)] += 1
    }
    :glass | :salt | :flake(_, _) => {}
  }
}

// The mold's tubes and flakes.
pub fn Dish.body(self, mold: Mold) -> Region {
  claim every spot: Spot {
    result[spot] == (@cells[spot].is_tube_of(mold) or @cells[spot].is_flake_of(mold))
  }

  var body: Region = [false; area]
  for spot in 0..area { body[spot] = @cells[spot].owner() == mold }
  body
}

pub fn Dish.spots_where(self, is_wanted: fn(Cell) -> Bool) -> List<Spot> {
  claim every spot: Spot { result.has(spot) == is_wanted(@cells[spot]) }
  claim every j in 0..result.size {
    every i in 0..j { result[i] < result[j] }
  }

  var spots = List<Spot>()
  for spot in 0..area {
    if is_wanted(@cells[spot]) { spots.push(spot) }
  }

  spots
}

pub fn Dish.flakes(self, mold: Mold) -> List<Spot> {
  claim every spot: Spot { result.has(spot) == @cells[spot].is_flake_of(mold) }
  claim every j in 0..result.size {
    every i in 0..j { result[i] < result[j] }
  }

  @spots_where(cell => cell.is_flake_of(mold))
}

pub spec fn Dish.feeds(self, mold: Mold, spot: Spot) -> Bool {
  routes.is_fed(@body(mold), @flakes(mold), spot)
}

pub fn Dish.fed_region(self, mold: Mold) -> Region {
  claim every spot: Spot { result[spot] == @feeds(mold, spot) }

  routes.fed_region(@body(mold), @flakes(mold))
}

// The mold's tubes that are on no shortest route at the moment.
pub fn Dish.starving_tubes(self, mold: Mold) -> List<Spot> {
  claim every spot: Spot {
    result.has(spot) == (@cells[spot].is_tube_of(mold) and not @feeds(mold, spot))
  }

  fed = @fed_region(mold)
  @spots_where(cell => cell.is_tube_of(mold)).filter(spot => not fed[spot])
}

// What one starving leaves on a spot. It's the same rule for both molds.
pub spec fn Dish.cell_after_starving(self, spot: Spot) -> Cell {
  match @cells[spot] {
    :tube(mold, _) if @feeds(mold, spot) => :tube(mold, 0)
    :tube(mold, 0) => :tube(mold, 1)
    :tube(mold, 1) => :tube(mold, 2)
    :tube(_, _) => :agar
    else => @cells[spot]
  }
}

// Starves both molds at once. What's fed is settled for both before any tube withers.
pub fn Dish.starve(edit self) {
  claim every spot: Spot { @cells[spot] == (old self).cell_after_starving(spot) }

  fed = [@fed_region(:player), @fed_region(:computer)]
  for spot in 0..area {
    :tube(mold, hunger) = @cells[spot] else continue
    if fed[Int(mold)][spot] {
      @cells[spot] = :tube(mold, 0)
    } else if hunger + 1 < turns_to_wither {
      @cells[spot] = :tube(mold, hunger + 1)
    } else {
      @cells[spot] = :agar
      @supplies[Int(mold)] += 1
    }
  }
}

// Whether `landed` is the dish after fresh oats have landed on any number of its spots.
pub spec fn has_had_oats(dish: Dish, landed: Dish) -> Bool {
  every spot: Spot {
    landed.cells[spot] == dish.cells[spot] or landed.cells[spot] == dish.cells[spot].under_oats()
  }
}

// Wherever oats land, what was joined is still joined, and what was fed is still fed.
pub proof fn oats_part_and_starve_nothing(dish: Dish, landed: Dish, mold: Mold) {
  require has_had_oats(dish, landed)
  claim identical(landed.body(mold), dish.body(mold))
  claim every start: Spot {
    every end: Spot {
      routes.are_joined(landed.body(mold), start, end)
        == routes.are_joined(dish.body(mold), start, end)
    }
  }

  claim every spot: Spot {
    if dish.feeds(mold, spot) { landed.feeds(mold, spot) }
  }
}

// However much a shortcut withers, flakes that were joined before a starving are joined after it.
pub proof fn starving_never_parts_flakes(
  dish: Dish,
  starved: Dish,
  mold: Mold,
  start: Spot,
  end: Spot,
) {
  require every spot: Spot { starved.cells[spot] == dish.cell_after_starving(spot) }
  require dish.cells[start].is_flake_of(mold), dish.cells[end].is_flake_of(mold), start != end
  require routes.are_joined(dish.body(mold), start, end)
  claim routes.are_joined(starved.body(mold), start, end)

  prove every route: routes.Route {
    if routes.is_route(dish.body(mold), route.spots, start, end) {
      routes.are_joined(starved.body(mold), start, end)
    }
  } by {
    routes.fed_spots_keep_flakes_joined(
      dish.body(mold),
      starved.body(mold),
      dish.flakes(mold),
      route.spots,
      start,
      end,
    )
  }
}
