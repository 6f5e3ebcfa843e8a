// What's wrong with a shop, short of whether it can be won.
import ./design { names }
import ./grid { Cell }
import ./level { Customer, Floor }
import ./story

const shortest_route = 2
const longest_route = 15

pub table Supply | most: Int {
  shelves        | 5
  bags           | 12
  stands         | 4
  screens        | 2
}

pub type Problem =
  | too_many(supply: Supply, count: Int)
  | no_shopper
  | too_few_bags(bags: Int, shoppers: Int)
  | wrong_length(who: Int, route: List<Cell>)
  | no_way_in(who: Int, cell: Cell)
  | no_way_out(who: Int, cell: Cell)
  | jump(who: Int, cell: Cell)
  | not_floor(who: Int, cell: Cell)
  | two_shelves(who: Int, cell: Cell)
  | meeting(who: Int, other: Int, turn: Int, cell: Cell)

// The rules for a shop, as README.md gives them.
pub spec fn is_sound(floor: Floor, customers: [Customer]) -> Bool {
  is_well_supplied(floor, customers.size)
    and (every customer in customers { is_walkable(floor, customer.route) })
    and every who in 0..customers.size { meets_nobody_after_her(customers, who) }
}

spec fn is_well_supplied(floor: Floor, shoppers: Int) -> Bool {
  floor.shelves.size <= 5
    and floor.stands.size <= 4
    and floor.screens.size <= 2
    and 1 <= shoppers <= floor.shelves.sum(shelf => shelf.bags) <= 12
}

spec fn is_walkable(floor: Floor, route: [Cell]) -> Bool {
  2 <= route.size <= 15
    and is_on_edge_but_no_corner(floor, route[0])
    and is_on_edge_but_no_corner(floor, route[route.size - 1])
    and every step in 0..route.size { is_good_step(floor, route, step) }
}

spec fn is_on_edge_but_no_corner(floor: Floor, cell: Cell) -> Bool {
  is_at_side = cell.x == 0 or cell.x == floor.width - 1
  is_at_end = cell.y == 0 or cell.y == floor.height - 1
  (is_at_side or is_at_end) and not (is_at_side and is_at_end)
}

spec fn is_good_step(floor: Floor, route: [Cell], step: Int) -> Bool {
  cell = route.get(step) else return false
  (step == 0 or route[step - 1].shares_an_edge_with(cell))
    and not floor.racks.has(cell)
    and not floor.stands.has(cell)
    and floor.till != cell
    and (every shelf in floor.shelves { shelf.cell != cell })
    and floor.shelves.count(shelf => shelf.cell.shares_an_edge_with(cell)) < 2
}

spec fn meet_on(turn: Int, a: Customer, b: Customer) -> Bool {
  a.route.get(turn - a.arrives) is some(cell) and b.route.get(turn - b.arrives) == cell
}

spec fn never_meet(a: Customer, b: Customer) -> Bool {
  every turn: Int { not meet_on(turn, a, b) }
}

spec fn meets_nobody_after_her(customers: [Customer], who: Int) -> Bool {
  every other in who + 1..customers.size { never_meet(customers[who], customers[other]) }
}

pub fn problems(floor: Floor, customers: [Customer]) -> List<Problem> {
  claim result.is_empty() == is_sound(floor, customers)

  var found = supply_problems(floor, customers.size)
  for who, customer in customers {
    invariant found.is_empty()
      == (is_well_supplied(floor, customers.size)
        and every earlier in customers[..who] { is_walkable(floor, earlier.route) })

    found.append(route_problems(floor, who, customer.route))
  }

  found + meetings(customers)
}

fn count_on(floor: Floor, supply: Supply) -> Int {
  match supply {
    :shelves => floor.shelves.size
    :bags => floor.stock()
    :stands => floor.stands.size
    :screens => floor.screens.size
  }
}

fn supply_problems(floor: Floor, shoppers: Size) -> List<Problem> {
  claim result.is_empty() == is_well_supplied(floor, shoppers)

  var found = List<Problem>()
  for supply in Supply.all {
    count = count_on(floor, supply)
    if count > supply.most { found.push(:too_many(supply, count)) }
  }

  if shoppers == 0 { found.push(:no_shopper) }
  if floor.stock() < shoppers { found.push(:too_few_bags(floor.stock(), shoppers)) }
  found
}

// A door is in just one wall.
pub fn has_room_for_door(floor: Floor, cell: Cell) -> Bool {
  (cell.x == 0 or cell.x == floor.width - 1) != (cell.y == 0 or cell.y == floor.height - 1)
}

fn is_bare(floor: Floor, cell: Cell) -> Bool {
  not (floor.racks.has(cell)
    or floor.stands.has(cell)
    or floor.till == cell
    or floor.shelves.any(shelf => shelf.cell == cell))
}

fn route_problems(floor: Floor, who: Int, route: [Cell]) -> List<Problem> {
  claim result.is_empty() == is_walkable(floor, route)

  var found = List<Problem>()
  if not (shortest_route <= route.size <= longest_route) { found.push(:wrong_length(who, route)) }
  if route.first() is some(cell) and not has_room_for_door(floor, cell) {
    found.push(:no_way_in(who, cell))
  }

  if route.size > 1 and route.last() is some(cell) and not has_room_for_door(floor, cell) {
    found.push(:no_way_out(who, cell))
  }

  spec has_good_ends = found.is_empty()
  for step, cell in route {
    invariant found.is_empty()
      == (has_good_ends and every earlier in 0..step { is_good_step(floor, route, earlier) })

    if step > 0 and not route[step - 1].is_beside(cell) { add_once(edit found, :jump(who, cell)) }
    if not is_bare(floor, cell) { add_once(edit found, :not_floor(who, cell)) }
    if floor.shelves.count(shelf => shelf.cell.is_beside(cell)) > 1 {
      add_once(edit found, :two_shelves(who, cell))
    }
  }

  found
}

// A route may come back to a tile.
fn add_once(edit found: List<Problem>, take problem: Problem) {
  if not found.has(problem) { found.push(problem) }
}

fn meetings(customers: [Customer]) -> List<Problem> {
  claim result.is_empty()
    == every who in 0..customers.size { meets_nobody_after_her(customers, who) }

  var found = List<Problem>()
  for who, customer in customers {
    invariant found.is_empty()
      == every earlier in 0..who { meets_nobody_after_her(customers, earlier) }

    for other in who + 1..customers.size {
      if first_meeting(customer, customers[other]) is some((turn, cell)) {
        found.push(:meeting(who, other, turn, cell))
      }
    }
  }

  found
}

fn first_meeting(customer: Customer, other: Customer) -> (Int, Cell)? {
  claim (result is none) == never_meet(customer, other)
  claim if result is some((first, _)) {
    meet_on(first, customer, other)
      and every turn: Int { turn >= first or not meet_on(turn, customer, other) }
  }

  for step, cell in customer.route {
    turn = customer.arrives + step
    if other.cell_on(turn) == cell { return (turn, cell) }
  }

  none
}

// The tiles to mark.
pub fn Problem.cells(self) -> List<Cell> {
  match self {
    :too_many(_, _) | :no_shopper | :too_few_bags(_, _) => []
    :wrong_length(_, route) => if route.size > longest_route {
      route[longest_route..]
    } else {
      route
    }
    :no_way_in(_, cell) | :no_way_out(_, cell) | :jump(_, cell) | :not_floor(_, cell) => [cell]
    :two_shelves(_, cell) | :meeting(_, _, _, cell) => [cell]
  }
}

pub fn Problem.sentence(self) -> Text {
  match self {
    :too_many(supply, count) =>
      "There are {count} {supply.name}, and a shop can have at most {supply.most}."
    :no_shopper => "The shop needs a shopper."
    :too_few_bags(bags, shoppers) =>
      "The shop has {story.bags(bags)} for {story.shoppers(shoppers)}, and needs one for each."
    :wrong_length(who, route) => {
      tiles = route.size.with_noun("tile", "tiles")
      "{names[who]}’s route has {tiles}, and needs {shortest_route} to {longest_route}."
    }
    :no_way_in(who, cell) => "{names[who]}’s route starts at {story.tile(cell)}, {door_rule}."
    :no_way_out(who, cell) => "{names[who]}’s route ends at {story.tile(cell)}, {door_rule}."
    :jump(who, cell) => "{names[who]}’s route jumps to {story.tile(cell)}."
    :not_floor(who, cell) => "{names[who]}’s route crosses {story.tile(cell)}, which isn’t floor."
    :two_shelves(who, cell) => "{names[who]} is beside two shelves at {story.tile(cell)}."
    :meeting(who, other, turn, _) =>
      "{names[who]} and {names[other]} are on one tile on turn {turn}."
  }
}

const door_rule = "but a door has to be on the edge, and not in a corner"
