// A shop that the player is making. It may be unfinished, and problems.stet says what's wrong.
import bytes { Bytes }
import ./grid { Cell }
import ./level { Cost, Customer, Floor, Level }

pub const columns = 9
pub const rows = 6
pub const longest_title = 30
pub const last_arrival = 6
pub const greatest_need = 12
pub const names: List<Text> = ["Ada", "Bea", "Cora", "Dot", "Edie", "Flo", "Gwen"]

// The symbols are those of a floor plan.
pub table Tile | symbol: u8 | label: Str {
  floor        | '.'        | "Floor"
  rack         | '#'        | "Rack"
  stand        | 'o'        | "Stand"
  screen       | 'S'        | "Screen"
  till         | '$'        | "Till"
  shelf_0      | '0'        | "Shelf of 0"
  shelf_1      | '1'        | "Shelf of 1"
  shelf_2      | '2'        | "Shelf of 2"
  shelf_3      | '3'        | "Shelf of 3"
  shelf_4      | '4'        | "Shelf of 4"
  shelf_5      | '5'        | "Shelf of 5"
  shelf_6      | '6'        | "Shelf of 6"
}

pub Tile is Bytes {
  fn written_as(self) -> u8 { @symbol }
}

pub type Title = Text where 1 <= it.char_count() <= longest_title
pub type Arrival = Int where 0 <= it <= last_arrival
pub type Need = Int where 1 <= it <= greatest_need
pub type Square = Cell where 0 <= it.x < columns and 0 <= it.y < rows

// A shopper as the editor and a link have her, within limits that a Customer needn't keep. She has
// no name of her own, but takes the one for her place in the list.
pub data Visit { route: List<Square>, arrives: Arrival, needs: Need, is_nervous: Bool = false }

// The tiles go a row at a time, from the top.
pub type Tiles = List<Tile> where it.size == columns * rows and it.count(tile => tile == :till) <= 1
pub type Visits = List<Visit> where it.size <= names.size

// This is all that matters to the play, so it's what stars and a kept game belong to.
pub data Layout { tiles: Tiles, visits: Visits }
pub Layout is Bytes

pub data Design { title: Title, layout: Layout }
pub Design is Bytes

pub fn squares() -> List<Square> { grid.cells(columns, rows).map(cell => Square(cell)) }

pub fn bare_shop() -> Design {
  tiles = List.filled(columns * rows, Tile.floor)
  Design { title: "My shop", layout: Layout { tiles, visits: [] } }
}

pub fn copy_of(day: Level) -> Design {
  tiles = squares().map(square => tile_in(day.floor, square))
  visits = day.customers.map(her => Visit {
    route: her.route.map(cell => Square(cell)),
    arrives: her.arrives,
    needs: her.needs,
    is_nervous: her.is_nervous,
  })

  Design { title: day.title, layout: Layout { tiles, visits } }
}

fn tile_in(floor: Floor, cell: Cell) -> Tile {
  if floor.shelves.first_where(shelf => shelf.cell == cell) is some(shelf) {
    return Tile.all[Int(Tile.shelf_0) + shelf.bags]
  }

  if floor.racks.has(cell) { return :rack }
  if floor.screens.has(cell) { return :screen }
  if floor.stands.has(cell) { return :stand }
  if floor.till == cell { :till } else { :floor }
}

pub fn Layout.tile_at(self, square: Square) -> Tile { @tiles[square.y * columns + square.x] }

pub fn Layout.floor(self) -> Floor {
  var floor = Floor { width: columns, height: rows }
  for square in squares() { floor.furnish(square, @tile_at(square).symbol) }
  floor
}

pub fn Layout.customers(self) -> List<Customer> {
  List.filled_by(@visits.size, who => {
    Visit { route, arrives, needs, is_nervous } = @visits[who]
    Customer {
      name: names[who],
      route: route.map(square => Cell { x: square.x, y: square.y }),
      arrives,
      needs,
      is_nervous,
    }
  })
}

pub fn Design.level(self, par: Cost) -> Level {
  Level { title: @title, brief: "", floor: @layout.floor(), customers: @layout.customers(), par }
}

// One thing that can be done in the editor.
pub type Change =
  | retitle(Title)
  | place(Square, Tile)
  | add_shopper
  | remove_shopper(who: Int)
  | set_arrival(who: Int, turn: Arrival)
  | set_need(who: Int, bags: Need)
  | set_nervous(who: Int, is_nervous: Bool)
  | walk_to(who: Int, square: Square)
  | step_back(who: Int)
  | clear_route(who: Int)

pub fn Design.apply(edit self, change: Change) {
  match change {
    :retitle(title) => @title = title
    :place(square, tile) => @layout.place(square, tile)
    :add_shopper => @layout.visits.push(Visit { route: [], arrives: 0, needs: 4 })
    :remove_shopper(who) => _ = @layout.visits.remove(who)
    :set_arrival(who, turn) => @layout.visits[who].arrives = turn
    :set_need(who, bags) => @layout.visits[who].needs = bags
    :set_nervous(who, is_nervous) => @layout.visits[who].is_nervous = is_nervous
    :walk_to(who, square) => @layout.visits[who].walk_to(square)
    :step_back(who) => _ = @layout.visits[who].route.pop()
    :clear_route(who) => @layout.visits[who].route.clear()
  }
}

// There's only one till, so a new one takes the old one away.
fn Layout.place(edit self, square: Square, tile: Tile) {
  if tile == :till and @tiles.find(:till) is some(at) { @tiles[at] = :floor }
  @tiles[square.y * columns + square.x] = tile
}

// She goes across first, and then up or down.
fn Visit.walk_to(edit self, goal: Square) {
  var here: Cell = @route.last() else return @route.push(goal)
  while here != goal {
    if here.x != goal.x {
      here.x += if here.x < goal.x { 1 } else { -1 }
    } else {
      here.y += if here.y < goal.y { 1 } else { -1 }
    }

    @route.push(here)
  }
}
