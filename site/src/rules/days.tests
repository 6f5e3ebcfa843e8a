import ./game { Game, outcome }
import ./grid { Cell }
import ./solver { best_play }

test "every day can be won, and its par is the best play" {
  set_time_limit(120s)
  level = days[each(0..days.size)]
  var game = Game(Frozen.of(level))
  for move in best_play(game.shop) else panic("{level.title} can't be won") { game.play(move) }
  expect outcome(game.shop) == :won
  expect game.cost() == level.par
}

test "every day has enough sugar for everybody, but is lost by doing nothing" {
  level = days[each(0..days.size)]
  expect level.floor.stock() > level.customers.size
  var game = Game(Frozen.of(level))
  for _ in 0..30 { game.play(:wait) }
  expect outcome(game.shop) == :lost
}

fn is_by_one_wall(cell: Cell) -> Bool { (cell.x is 0 | 8) != (cell.y is 0 | 5) }

test "a route goes from door to door over bare floor, and passes one shelf at a time" {
  level = days[each(0..days.size)]
  floor = level.floor
  expect (floor.width, floor.height) == (9, 6)
  for customer in level.customers {
    expect is_by_one_wall(customer.route[0]) and is_by_one_wall(customer.route.reversed()[0])
    for cell in customer.route {
      expect 0 <= cell.x < floor.width and 0 <= cell.y < floor.height
      expect not floor.racks.has(cell) and not floor.stands.has(cell) and floor.till != cell
      expect floor.shelves.all(shelf => shelf.cell != cell)
      expect floor.shelves.count(shelf => shelf.cell.is_beside(cell)) <= 1
    }
  }
}

test "two shoppers never stand on one tile" {
  level = days[each(0..days.size)]
  for turn in 0..30 {
    cells = level.customers.filter_map(customer => customer.cell_on(turn))
    expect Set.of(cells).size == cells.size
  }
}

expect days.all(day => day.customers.all(her => not her.is_nervous))
