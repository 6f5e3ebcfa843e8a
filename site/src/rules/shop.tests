import ./samples { level_of, stacks, tile, visit }

test "a stack moves whole, except for the bags that don't fit" {
  var shop = Shop(level_of("3.2.4", []))
  shop.rearrange(:stack(0, 1))
  expect stacks(shop) == [0, 5, 4]
  shop.rearrange(:stack(2, 1))
  expect stacks(shop) == [0, 6, 3]
}

test "a move has to shift at least one bag" {
  shop = Shop(level_of("0.6.4", []))
  expect shop.allows(:stack(1, 0)) and shop.allows(:stack(1, 2))
  expect not shop.allows(each(:stack(0, 2), :stack(2, 1), :stack(2, 2), :stack(1, 3)))
}

test "a screen goes only to a free stand" {
  var shop = Shop(level_of("SSo.", []))
  expect not shop.allows(:screen(0, tile(each(1, 2, 4), 1)))
  shop.rearrange(:screen(1, tile(3, 1)))
  expect shop.screens == [tile(1, 1), tile(3, 1)]
}

// Ada has just stepped under the plan's second column, and Bea is in the doorway behind her.
fn after_one_step(top_row: Str, needs: Int) -> Shop {
  var shop =
    Shop(level_of("{top_row}/.....", [visit(1, 2, "RRRR", 0, needs), visit(1, 2, "RRRR", 1, 1)]))
  shop.walk()
  shop
}

test "a shopper who sees just enough bags takes one, and only once" {
  var shop = after_one_step(".2..3", 5)
  expect shop.look(0) is none
  expect shop.grab(0) == 1
  expect shop.look(0) is none
  expect shop.grab(0) == 0
  expect stacks(shop) == [1, 3]
}

test "bags behind a rack or a screen aren't counted" {
  var shop = after_one_step(each(".2.#3", ".2.S3"), 5)
  expect shop.look(0) == :few_bags([Shelf { cell: tile(2, 1), bags: 2 }])
}

test "a worried shopper fills her basket, which alarms whoever sees it" {
  var shop = after_one_step(".6...", 7)
  expect shop.look(0) is not none
  expect shop.look(1) is none
  expect shop.grab(0) == 4
  expect shop.look(1) == :hoard(0)
}

test "a worried shopper with only one bag alarms nobody" {
  var shop = after_one_step(".1...", 7)
  expect shop.look(0) is not none
  expect shop.grab(0) == 1
  expect shop.look(1) is none
}

test "a basket is sold when its owner steps out of the door" {
  var shop = after_one_step(".3...", 1)
  _ = shop.grab(0)
  for _ in 0..3 { shop.walk() }
  expect (in_baskets(shop.shoppers), sold(shop.shoppers)) == (1, 0)
  shop.walk()
  expect (in_baskets(shop.shoppers), sold(shop.shoppers)) == (0, 1)
}
