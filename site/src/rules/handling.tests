import ./days { days }
import ./samples { level_of, tile }

test "every legal move can be made by pointing at its two tiles" {
  shop = Shop(Frozen.of(days[each(0..days.size)]))
  for move in shop.legal_moves() {
    (from, to) = ends(shop, move) else continue
    expect can_lift(shop, from) and move_between(shop, from, to) == move
  }
}

test "only a stack or a screen can be lifted, and put down only where a move allows" {
  shop = Shop(level_of("2.0SSo", []))
  expect [1, 2, 3, 4, 5, 6].filter(x => can_lift(shop, tile(x, 1))) == [1, 4, 5]
  expect [1, 2, 3, 4, 5, 6].filter_map(x => move_between(shop, tile(1, 1), tile(x, 1)))
    == [:stack(0, 1)]
  expect [1, 2, 3, 4, 5, 6].filter_map(x => move_between(shop, tile(5, 1), tile(x, 1)))
    == [:screen(1, tile(6, 1))]
}
