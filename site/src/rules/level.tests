import ./helpers { at }

test "a floor plan is read tile by tile" {
  floor = floor_plan("3.#o\n$S.2")
  expect floor == Floor {
    width: 4,
    height: 2,
    shelves: [Shelf { cell: at(0, 0), bags: 3 }, Shelf { cell: at(3, 1), bags: 2 }],
    racks: [at(2, 0)],
    stands: [at(3, 0), at(1, 1)],
    screens: [at(1, 1)],
    till: at(0, 1),
  }

  expect floor.stock() == 5
}

expect route(1, 1, "RDLU") == [at(1, 1), at(2, 1), at(2, 2), at(1, 2), at(1, 1)]
expect Cost { panics: 0, moves: 9 } < Cost { panics: 1, moves: 0 }

test "a customer is in the shop from her arrival to the end of her route" {
  ada = Customer { name: "Ada", route: route(0, 0, "R"), arrives: 2, enough: 1 }
  expect [1, 2, 3, 4].map(turn => ada.cell_on(turn)) == [none, at(0, 0), at(1, 0), none]
  expect [1, 2, 3, 4].map(turn => ada.has_left_by(turn)) == [false, false, false, true]
}
