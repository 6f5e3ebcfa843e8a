import ./days { days }
import ./level { route }
import ./samples { corner_shop, made_nervous, tile }

test "a copy of a day has its title, its floor and its shoppers" {
  day = days[each(0..days.size)]
  expect copy_of(day).level(day.par) == Level { ..day, brief: "" }
}

test "Corner Shop can be built from a bare one" {
  var shop = bare_shop()
  expect shop.title == "My shop" and shop.layout.floor() == Floor { width: 9, height: 6 }
  shop.apply(:retitle("Corner Shop"))
  shop.apply(:place(tile(3, 1), :shelf_1))
  shop.apply(:place(tile(5, 1), :rack))
  shop.apply(:place(tile(7, 1), :shelf_4))
  for who in 0..2 {
    shop.apply(:add_shopper)
    for column in [1, 9] { shop.apply(:walk_to(who, tile(column, 2))) }
  }

  shop.apply(:set_arrival(1, 2))
  shop.apply(:set_need(1, 3))
  expect shop == corner_shop()
}

test "the shoppers are named in order from Ada, whoever is removed" {
  var shop = corner_shop()
  shop.apply(:remove_shopper(0))
  expect shop.layout.customers().map(her => (her.name, her.arrives, her.needs)) == [("Ada", 2, 3)]
}

test "a shopper stays nervous when the one before her is removed, and a new one isn't" {
  var shop = made_nervous(corner_shop(), [1])
  shop.apply(:remove_shopper(0))
  shop.apply(:add_shopper)
  expect shop.layout.customers().map(her => her.is_nervous) == [true, false]
  expect copy_of(shop.level(days[0].par)) == shop
}

test "a second till takes the place of the first" {
  var shop = bare_shop()
  for column in [2, 4, 4] { shop.apply(:place(tile(column, 6), :till)) }
  expect shop.layout.floor().till == tile(4, 6) and shop.layout.tile_at(tile(2, 6)) == :floor
}

test "a route goes on a step at a time, may turn back, and never stands still" {
  var shop = bare_shop()
  shop.apply(:add_shopper)
  for square in [tile(1, 2), tile(1, 2), tile(3, 4), tile(3, 3), tile(1, 2)] {
    shop.apply(:walk_to(0, square))
  }

  expect shop.layout.customers()[0].route == route(0, 1, "RRDDULLU")
  shop.apply(:step_back(0))
  expect shop.layout.customers()[0].route == route(0, 1, "RRDDULL")
  shop.apply(:clear_route(0))
  expect shop.layout.customers()[0].route == []
}

expect Title.of("") is none and Title.of("é".repeat(31)) is none
expect Title.of("é".repeat(30)) is not none
