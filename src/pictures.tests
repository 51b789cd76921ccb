// Dishes drawn as text, for tests.
//
//     player    P  a flake with 1 food    p  a tube
//     computer  C  a flake with 1 food    c  a tube
//     1 to 5    a free flake              *  salt       .  agar
import ./dish { Cell, Dish, Food }
import ./grid { Spot, spot_at }

// The computer can only grow along the second row, and the player can't get in.
pub const corridor: [Str; 4] = [".******.", "*C....5*", ".******.", "PP......"]

// The player has none in supply.
pub const all_tubes_fed: [Str; 3] = ["Ppppppppppppp", "............p", ".Pppppppppppp"]

// A spot of any dish, counted from the top left of the grid.
pub fn place(column: Int, row: Int) -> Spot {
  spot_at(column, row) else panic("that's outside the grid")
}

// A spot of a picture. Pictures begin a little way in, to clear the rim.
pub fn at(column: Int, row: Int) -> Spot { place(column + 3, row + 3) }

pub fn dish_of(picture: [Str]) -> Dish {
  var dish = Dish.new()
  for row, line in picture {
    for column, mark in line.bytes {
      spot = at(column, row)
      match mark {
        '.' => {}
        '*' => dish.drop_salt(spot)
        'p' => dish.lay_tube(:player, spot)
        'c' => dish.lay_tube(:computer, spot)
        'P' | 'C' => {
          dish.add_flake(spot, 1)
          dish.take_flake(if mark == 'P' { :player } else { :computer }, spot)
        }
        else => dish.add_flake(spot, Food.of(Int(mark) - '0') else panic("unknown mark"))
      }
    }
  }

  dish
}

fn mark_of(cell: Cell) -> Text {
  match cell {
    :glass => " "
    :agar => "."
    :salt => "*"
    :tube(:player, _) => "p"
    :tube(:computer, _) => "c"
    :flake(food, none) => "{food}"
    :flake(_, some(:player)) => "P"
    :flake(_, some(:computer)) => "C"
  }
}

pub fn picture_of(dish: Dish, columns: Size, rows: Size) -> List<Text> {
  List.filled_by(rows, row => {
    List.filled_by(columns, column => mark_of(dish.cells[at(column, row)])).join("")
  })
}
