// What's wrong with a shop, short of whether it can be won.
import ./design { names }
import ./grid { Cell }
import ./level { Customer, Floor }
import ./story

const shortest_route = 2
const longest_route = 15

pub table Supply | most: Int {
  shelves        | 5
  bags           | 12
  stands         | 4
  screens        | 2
}

pub type Problem =
  | too_many(supply: Supply, count: Int)
  | no_shopper
  | too_few_bags(bags: Int, shoppers: Int)
  | wrong_length(who: Int, route: List<Cell>)
  | no_way_in(who: Int, cell: Cell)
  | no_way_out(who: Int, cell: Cell)
  | jump(who: Int, cell: Cell)
  | not_floor(who: Int, cell: Cell)
  | two_shelves(who: Int, cell: Cell)
  | meeting(who: Int, other: Int, turn: Int, cell: Cell)

pub fn problems(floor: Floor, customers: [Customer]) -> List<Problem> {
  var found = supply_problems(floor, customers.size)
  for who, customer in customers { found.append(route_problems(floor, who, customer.route)) }
  for who, customer in customers {
    for other in who + 1..customers.size {
      if first_meeting(customer, customers[other]) is some((turn, cell)) {
        found.push(:meeting(who, other, turn, cell))
      }
    }
  }

  found
}

fn count_on(floor: Floor, supply: Supply) -> Int {
  match supply {
    :shelves => floor.shelves.size
    :bags => floor.stock()
    :stands => floor.stands.size
    :screens => floor.screens.size
  }
}

fn supply_problems(floor: Floor, shoppers: Int) -> List<Problem> {
  var found = List<Problem>()
  for supply in Supply.all {
    count = count_on(floor, supply)
    if count > supply.most { found.push(:too_many(supply, count)) }
  }

  if shoppers == 0 { found.push(:no_shopper) }
  if floor.stock() < shoppers { found.push(:too_few_bags(floor.stock(), shoppers)) }
  found
}

// A door is in just one wall.
pub fn has_room_for_door(floor: Floor, cell: Cell) -> Bool {
  (cell.x == 0 or cell.x == floor.width - 1) != (cell.y == 0 or cell.y == floor.height - 1)
}

fn is_bare(floor: Floor, cell: Cell) -> Bool {
  not (floor.racks.has(cell)
    or floor.stands.has(cell)
    or floor.till == cell
    or floor.shelves.any(shelf => shelf.cell == cell))
}

fn route_problems(floor: Floor, who: Int, route: [Cell]) -> List<Problem> {
  var found = List<Problem>()
  if not (shortest_route <= route.size <= longest_route) { found.push(:wrong_length(who, route)) }
  if route.first() is some(cell) and not has_room_for_door(floor, cell) {
    found.push(:no_way_in(who, cell))
  }

  if route.size > 1 and route.last() is some(cell) and not has_room_for_door(floor, cell) {
    found.push(:no_way_out(who, cell))
  }

  for step, cell in route {
    if step > 0 and not route[step - 1].is_beside(cell) { add_once(edit found, :jump(who, cell)) }
    if not is_bare(floor, cell) { add_once(edit found, :not_floor(who, cell)) }
    if floor.shelves.count(shelf => shelf.cell.is_beside(cell)) > 1 {
      add_once(edit found, :two_shelves(who, cell))
    }
  }

  found
}

// A route may come back to a tile.
fn add_once(edit found: List<Problem>, take problem: Problem) {
  if not found.has(problem) { found.push(problem) }
}

fn first_meeting(customer: Customer, other: Customer) -> (Int, Cell)? {
  for step, cell in customer.route {
    turn = customer.arrives + step
    if other.cell_on(turn) == cell { return (turn, cell) }
  }

  none
}

// The tiles to mark.
pub fn Problem.cells(self) -> List<Cell> {
  match self {
    :too_many(_, _) | :no_shopper | :too_few_bags(_, _) => []
    :wrong_length(_, route) => if route.size > longest_route {
      route[longest_route..]
    } else {
      route
    }
    :no_way_in(_, cell) | :no_way_out(_, cell) | :jump(_, cell) | :not_floor(_, cell) => [cell]
    :two_shelves(_, cell) | :meeting(_, _, _, cell) => [cell]
  }
}

pub fn Problem.sentence(self) -> Text {
  match self {
    :too_many(supply, count) =>
      "There are {count} {supply.name}, and a shop can have at most {supply.most}."
    :no_shopper => "The shop needs a shopper."
    :too_few_bags(bags, shoppers) =>
      "The shop has {story.bags(bags)} for {story.shoppers(shoppers)}, and needs one for each."
    :wrong_length(who, route) => {
      tiles = route.size.with_noun("tile", "tiles")
      "{names[who]}’s route has {tiles}, and needs {shortest_route} to {longest_route}."
    }
    :no_way_in(who, cell) => "{names[who]}’s route starts at {story.tile(cell)}, {door_rule}."
    :no_way_out(who, cell) => "{names[who]}’s route ends at {story.tile(cell)}, {door_rule}."
    :jump(who, cell) => "{names[who]}’s route jumps to {story.tile(cell)}."
    :not_floor(who, cell) => "{names[who]}’s route crosses {story.tile(cell)}, which isn’t floor."
    :two_shelves(who, cell) => "{names[who]} is beside two shelves at {story.tile(cell)}."
    :meeting(who, other, turn, _) =>
      "{names[who]} and {names[other]} are on one tile on turn {turn}."
  }
}

const door_rule = "but a door has to be on the edge, and not in a corner"
