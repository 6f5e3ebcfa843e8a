import ./days { days }
import ./design { Design, bare_shop, copy_of }
import ./samples { corner_shop, shop_of, tile, visit }

fn problems_in(shop: Design) -> List<Problem> {
  problems(shop.layout.floor(), shop.layout.customers())
}

fn said_of(shop: Design) -> List<Text> { problems_in(shop).map(it => it.sentence()) }
fn marked_in(shop: Design) -> List<Cell> { problems_in(shop).flat_map(it => it.cells()) }

expect said_of(bare_shop()) == ["The shop needs a shopper."]
expect said_of(corner_shop()) == []

test "none of the twelve days has a problem" {
  expect said_of(copy_of(days[each(0..days.size)])) == []
}

test "every problem is listed, with its shopper and its tile" {
  var shop = corner_shop()
  shop.apply(:set_arrival(1, 0))
  shop.apply(:place(tile(5, 2), :rack))
  shop.apply(:place(tile(3, 3), :shelf_0))
  expect said_of(shop) == [
    "Ada is beside two shelves at (3, 2).",
    "Ada’s route crosses (5, 2), which isn’t floor.",
    "Bea is beside two shelves at (3, 2).",
    "Bea’s route crosses (5, 2), which isn’t floor.",
    "Ada and Bea are on one tile on turn 0.",
  ]
  expect marked_in(shop) == [tile(3, 2), tile(5, 2), tile(3, 2), tile(5, 2), tile(1, 2)]
}

test "a shop may have just so much of each thing" {
  ada = [visit(1, 4, "D", 0, 1)]
  expect said_of(shop_of("66000ooSS", ada)) == []
  expect said_of(shop_of("661000.../ooSSS....", ada)) == [
    "There are 6 shelves, and a shop can have at most 5.",
    "There are 13 bags, and a shop can have at most 12.",
    "There are 5 stands, and a shop can have at most 4.",
    "There are 3 screens, and a shop can have at most 2.",
  ]
}

test "there has to be a bag for each shopper" {
  shoppers = [visit(1, 4, "D", 0, 1), visit(9, 4, "D", 0, 1)]
  expect said_of(shop_of("2", shoppers)) == []
  expect said_of(shop_of("1", shoppers))
    == ["The shop has 1 bag for 2 shoppers, and needs one for each."]
}

test "a route has 2 to 15 tiles, and those past that are marked" {
  expect said_of(shop_of("1", [visit(1, 3, "RRRRRRRLLRRRDD", 0, 1)])) == []
  long = shop_of("1", [visit(1, 3, "RRRRRRRLLRRRDDU", 0, 1)])
  expect said_of(long) == ["Ada’s route has 16 tiles, and needs 2 to 15."]
  expect marked_in(long) == [tile(9, 4)]
  var short = shop_of("1", [visit(1, 3, "", 0, 1)])
  expect said_of(short) == ["Ada’s route has 1 tile, and needs 2 to 15."]
  short.apply(:clear_route(0))
  expect said_of(short) == ["Ada’s route has 0 tiles, and needs 2 to 15."]
}

test "a route's ends are on the edge, and not in a corner" {
  expect said_of(shop_of("1", [visit(9, 6, "UL", 0, 1)])) == [
    "Ada’s route starts at (9, 6), but a door has to be on the edge, and not in a corner.",
    "Ada’s route ends at (8, 5), but a door has to be on the edge, and not in a corner.",
  ]
}

test "a route can't jump, go slantwise or stand still" {
  (column, row) = each((1, 5), (2, 1), (1, 2))
  ada = Customer { ..visit(1, 2, "", 0, 1), route: [tile(1, 2), tile(column, row)] }
  expect said_of(shop_of("........1", [ada])) == ["Ada’s route jumps to ({column}, {row})."]
}

test "only floor can be walked on, and a tile that's crossed twice is listed once" {
  shop = shop_of("...{each("#", "o", "S", "$", "0")}....1", [visit(3, 1, "RRLL", 0, 1)])
  expect said_of(shop) == ["Ada’s route crosses (4, 1), which isn’t floor."]
}

test "each pair's first meeting is given, and passing each other isn't one" {
  ada = visit(1, 2, "RRRRRRRR", 0, 1)
  expect said_of(shop_of("3", [ada, visit(9, 2, "LLLLLLLL", 1, 1)])) == []
  expect said_of(shop_of("3", [ada, visit(4, 1, "DRRU", 2, 1), visit(9, 2, "LLLLLLLL", 6, 1)]))
    == ["Ada and Bea are on one tile on turn 3.", "Ada and Cora are on one tile on turn 7."]
}
