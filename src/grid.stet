// The square grid that the round dish is drawn on.

pub const width = 19
pub const area = width * width

// Spots are numbered along each row, from the top left.
pub type Spot = Int where 0 <= it < area

pub const center: Spot = area / 2

pub type Direction = up | down | left | right

pub fn column_of(spot: Spot) -> Int { spot % width }

pub fn row_of(spot: Spot) -> Int { spot / width }

pub fn spot_at(column: Int, row: Int) -> Spot? {
  if 0 <= column < width and 0 <= row < width { row * width + column } else { none }
}

// The spot that's as far from the center, on the other side.
pub fn opposite(spot: Spot) -> Spot { area - 1 - spot }

// Returns none at the edge of the grid.
pub fn neighbor(spot: Spot, direction: Direction) -> Spot? {
  match direction {
    :up => if spot >= width { spot - width } else { none }
    :down => if spot < area - width { spot + width } else { none }
    :left => if column_of(spot) > 0 { spot - 1 } else { none }
    :right => if column_of(spot) < width - 1 { spot + 1 } else { none }
  }
}

pub fn neighbors(spot: Spot) -> List<Spot> {
  Direction.all.filter_map(direction => neighbor(spot, direction))
}

// Whether two spots share a side.
pub spec fn touches(a: Spot, b: Spot) -> Bool {
  (a / width - b / width).abs() + (a % width - b % width).abs() == 1
}

pub proof fn touching_spots_are_neighbors(a: Spot, b: Spot) {
  claim touches(a, b)
    == (neighbor(a, :up) == b
      or neighbor(a, :down) == b
      or neighbor(a, :left) == b
      or neighbor(a, :right) == b)
}

// The number of steps from one spot to another, if nothing is in the way.
pub fn steps_between(a: Spot, b: Spot) -> Int {
  (column_of(a) - column_of(b)).abs() + (row_of(a) - row_of(b)).abs()
}

test "a spot's neighbors are the spots one step away" {
  for spot in 0..area {
    beside = neighbors(spot)
    for other in 0..area {
      expect beside.has(other) == (steps_between(spot, other) == 1)
    }
  }
}

expect spot_at(9, 9) == center
expect spot_at(19, 0) is none and spot_at(0, -1) is none
