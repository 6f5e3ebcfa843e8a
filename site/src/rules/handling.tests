import ./helpers { at, level_of }
import ./levels { levels }

test "every legal move can be made by pointing at its two tiles" {
  shop = Shop(Frozen.of(levels[each(0..levels.size)]))
  for move in shop.legal_moves() {
    (from, to) = ends(shop, move) else continue
    expect can_lift(shop, from) and move_between(shop, from, to) == move
  }
}

test "nothing else can be lifted, or put down" {
  shop = Shop(level_of("2.0SSo", []))
  expect [0, 1, 2, 3, 4, 5].filter(x => can_lift(shop, at(x, 0))) == [0, 3, 4]
  expect [0, 1, 2, 3, 4, 5].filter_map(x => move_between(shop, at(0, 0), at(x, 0)))
    == [:stack(0, 1)]
  expect [0, 1, 2, 3, 4, 5].filter_map(x => move_between(shop, at(4, 0), at(x, 0)))
    == [:screen(1, at(5, 0))]
}
