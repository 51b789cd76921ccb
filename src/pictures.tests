// Dishes drawn as text, for tests.
//
//     player    P ② ③ ④ ⑤  a flake with 1 to 5 food    p  a tube
//     computer  C ❷ ❸ ❹ ❺  a flake with 1 to 5 food    c  a tube
//     nobody's  1 2 3 4 5  a free flake                *  salt      .  agar
import ./dish { Cell, Dish, Mold }
import ./grid { Spot, spot_at }

// The computer can only grow along the second row, and the player can't get in.
pub const corridor: [Str; 4] = [".******.", "*C....5*", ".******.", "PP......"]

// The player has none in supply.
pub const all_tubes_fed: [Str; 3] = ["Ppppppppppppp", "............p", ".Pppppppppppp"]

// A spot of any dish, counted from the top left of the grid.
pub fn place(column: Int, row: Int) -> Spot {
  spot_at(column, row) else panic("that's outside the grid")
}

// A spot of a picture. Pictures begin a little way in, to clear the rim.
pub fn at(column: Int, row: Int) -> Spot { place(column + 3, row + 3) }

// For 1 to 5 food.
table flake_marks(owner: Mold?) -> [Char; 5] {
  none            => ['1', '2', '3', '4', '5']
  some(:player)   => ['P', '②', '③', '④', '⑤']
  some(:computer) => ['C', '❷', '❸', '❹', '❺']
}

pub fn dish_of(picture: [Str]) -> Dish {
  var dish = Dish.new()
  for row, line in picture {
    for column, mark in line.char_list() {
      spot = at(column, row)
      match mark {
        '.' => {}
        '*' => dish.drop_salt(spot)
        'p' => dish.lay_tube(:player, spot)
        'c' => dish.lay_tube(:computer, spot)
        else => add_flake(edit dish, spot, mark)
      }
    }
  }

  dish
}

fn add_flake(edit dish: Dish, spot: Spot, mark: Char) {
  owners: [Mold?; 3] = [none, :player, :computer]
  for owner in owners {
    index = flake_marks(owner).find(mark) else continue
    dish.add_flake(spot, index + 1)
    if owner is some(mold) { dish.take_flake(mold, spot) }
    return
  }

  panic("unknown mark")
}

pub fn mark_of(cell: Cell) -> Text {
  match cell {
    :glass => " "
    :agar => "."
    :salt => "*"
    :tube(:player, _) => "p"
    :tube(:computer, _) => "c"
    :flake(food, owner) => "{flake_marks(owner)[food - 1]}"
  }
}

pub fn picture_of(dish: Dish, columns: Size, rows: Size) -> List<Text> {
  List.filled_by(rows, row => {
    List.filled_by(columns, column => mark_of(dish.cells[at(column, row)])).join("")
  })
}
