// A level is a shop as it stands at opening time, and the customers who'll come. It may be one of
// the twelve days, or be made from a shop of the player's own, and the rules don't know which.
import ./grid { Cell }

pub const shelf_capacity = 6

pub type Bags = Int where 0 <= it <= shelf_capacity
pub data Shelf { cell: Cell, bags: Bags }

// She stands on the first tile of her route on the turn that she `arrives`. `needs` is how many
// bags she has to see to stay calm. If she's nervous, a bare shelf frightens her too.
pub data Customer {
  name: Text,
  route: List<Cell>,
  arrives: Int,
  needs: Int,
  is_nervous: Bool = false,
}

// What a game cost the grocer. Fewer panics is better, and then fewer moves.
pub data Cost { panics: Int, moves: Int }
pub Cost is Ordered

// Racks are tall, and block the view. `stands` are the tiles where a display screen can go.
pub data Floor {
  width: Int,
  height: Int,
  shelves: List<Shelf> = [],
  racks: List<Cell> = [],
  stands: List<Cell> = [],
  screens: List<Cell> = [],
  till: Cell? = none,
}

// `par` is the cost of the best play.
pub data Level { title: Text, brief: Text, floor: Floor, customers: List<Customer>, par: Cost }

pub fn Floor.cells(self) -> List<Cell> { grid.cells(@width, @height) }

pub fn Floor.stock(self) -> Int { @shelves.sum(shelf => shelf.bags) }

// Reads a floor plan that has a character for each tile. A digit is a shelf with that many bags,
// `#` is a rack, `o` is a stand, `S` is a stand with a screen on it, and `$` is the till.
pub fn floor_plan(plan: Str) -> Floor {
  rows = plan.lines()
  var floor = Floor { width: rows[0].size, height: rows.size }
  for y, row in rows {
    for x in 0..row.size { floor.furnish(Cell { x, y }, row[x]) }
  }

  floor
}

pub fn Floor.furnish(edit self, cell: Cell, symbol: u8) {
  match symbol {
    '.' => {}
    '0'..='6' => @shelves.push(Shelf { cell, bags: symbol - '0' })
    '#' => @racks.push(cell)
    '$' => @till = cell
    'o' => @stands.push(cell)
    'S' => {
      @stands.push(cell)
      @screens.push(cell)
    }
    else => panic("a floor plan has an unknown symbol")
  }
}

// The tiles of a walk from (x, y), whose steps are the letters U, D, L and R.
pub fn route(x: Int, y: Int, steps: Str) -> List<Cell> {
  var here = Cell { x, y }
  var cells: List<Cell> = [here]
  for step in steps.bytes {
    match step {
      'U' => here.y -= 1
      'D' => here.y += 1
      'L' => here.x -= 1
      'R' => here.x += 1
      else => panic("a route has an unknown step")
    }

    cells.push(here)
  }

  cells
}

// This is none before she comes in, and after she has left.
pub fn Customer.cell_on(self, turn: Int) -> Cell? {
  claim (result is none) == (turn < @arrives or turn >= @arrives + @route.size)
  claim if result is some(cell) { cell == @route[turn - @arrives] }

  @route.get(turn - @arrives)
}

pub fn Customer.has_left_by(self, turn: Int) -> Bool { turn >= @arrives + @route.size }
