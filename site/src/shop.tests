import ./helpers { at, level_of, stacks }

test "a stack moves whole, except for the bags that don't fit" {
  var shop = Shop(level_of("3.2.4", []))
  shop.rearrange(:stack(0, 1))
  expect stacks(shop) == [0, 5, 4]
  shop.rearrange(:stack(2, 1))
  expect stacks(shop) == [0, 6, 3]
}

test "a move has to shift at least one bag" {
  shop = Shop(level_of("0.6.4", []))
  expect shop.allows(:stack(1, 0)) and shop.allows(:stack(1, 2))
  expect not shop.allows(each(:stack(0, 2), :stack(2, 1), :stack(2, 2), :stack(1, 3)))
}

test "a screen goes only to a free stand" {
  var shop = Shop(level_of("SSo.", []))
  expect not shop.allows(:screen(0, at(each(0, 1, 3), 0)))
  shop.rearrange(:screen(1, at(2, 0)))
  expect shop.screens == [at(0, 0), at(2, 0)]
}
