import ./samples { tile, visit }

test "a floor plan is read tile by tile" {
  floor = floor_plan("3.#o\n$S.2")
  expect floor == Floor {
    width: 4,
    height: 2,
    shelves: [Shelf { cell: tile(1, 1), bags: 3 }, Shelf { cell: tile(4, 2), bags: 2 }],
    racks: [tile(3, 1)],
    stands: [tile(4, 1), tile(2, 2)],
    screens: [tile(2, 2)],
    till: tile(1, 2),
  }

  expect floor.stock() == 5
}

expect route(1, 1, "RDLU") == [tile(2, 2), tile(3, 2), tile(3, 3), tile(2, 3), tile(2, 2)]
expect Cost { panics: 0, moves: 9 } < Cost { panics: 1, moves: 0 }

test "a customer is in the shop from her arrival to the end of her route" {
  ada = visit(1, 1, "R", 2, 1)
  expect [1, 2, 3, 4].map(turn => ada.cell_on(turn)) == [none, tile(1, 1), tile(2, 1), none]
  expect [1, 2, 3, 4].map(turn => ada.has_left_by(turn)) == [false, false, false, true]
}
