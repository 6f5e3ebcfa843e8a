import ./helpers { at, level_of, stacks, walker }
import ./level { Customer, Shelf, route }

// Ada and Bea come from the two ends of an aisle, and each reaches a shelf on the first turn.
fn facing_pair(top_row: Str, enough_for_bea: Int) -> Shop {
  bea = Customer { name: "Bea", route: route(4, 1, "LR"), arrives: 0, enough: enough_for_bea }
  Shop(level_of("{top_row}\n.....", [walker("Ada", 0, 5), bea]))
}

test "one shopper's grab frightens the next, whose basket frightens the first" {
  var shop = facing_pair(".2.3.", 5)
  scenes = play(edit shop, :wait)
  expect scenes.map(scene => scene.event) == [
    :walked,
    :reassured(0),
    :took(0, 1),
    :panicked(1, :few_bags([Shelf { cell: at(1, 0), bags: 1 }, Shelf { cell: at(3, 0), bags: 3 }])),
    :took(1, 3),
    :panicked(0, :hoard(1)),
  ]
  expect stacks(scenes[3].shop) == [1, 3]
  expect scenes[5].shop == shop
}

test "a shopper at an empty shelf is still counting when the next one grabs" {
  var shop = facing_pair(".2.3.", 5)
  events = play(edit shop, :stack(0, 1)).map(scene => scene.event)
  expect events[..5] == [:moved(:stack(0, 1)), :walked, :reassured(0), :reassured(1), :took(1, 1)]
  expect events[5..] == [:panicked(0, :few_bags(shop.shelves))]
  expect stacks(shop) == [0, 4]
}

test "a calm shopper at an empty shelf walks on to the next" {
  var shop = Shop(level_of(".0.3.\n.....", [walker("Ada", 0, 3)]))
  for _ in 0..3 { _ = play(edit shop, :wait) }
  expect stacks(shop) == [0, 2]
}

test "a shopper who's alarmed after taking her bag raids the next shelf" {
  var shop = facing_pair(".2.6.", 9)
  for _ in 0..3 { _ = play(edit shop, :wait) }
  expect shop.shoppers.map(shopper => shopper.basket + shopper.bought) == [3, 4]
}
