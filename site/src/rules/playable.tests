import ./days { days }
import ./design { copy_of }
import ./samples { corner_shop, knottier_shop, knotty_shop, long_queue, tile }
import ./solver { solve }
import ./story

fn par_of(design: Design) -> Text {
  match solve(opening_of(design.layout)) {
    :solved(moves) => story.cost((Playable.of(design, moves) else return "problems").level.par)
    :unwinnable => "unwinnable"
    :too_tangled => "too tangled"
  }
}

expect par_of(long_queue()) == "1 move, no panic"
expect par_of(knotty_shop()) == "2 moves, no panic"
expect par_of(knottier_shop()) == "3 moves, 1 panic"

test "Corner Shop's par follows what Ada needs" {
  var shop = corner_shop()
  expect par_of(shop) == "1 move, no panic"
  shop.apply(:set_need(0, 6))
  expect par_of(shop) == "1 move, 1 panic"
}

test "with one shelf, Ada has to see all that she needs" {
  var shop = corner_shop()
  shop.apply(:place(tile(7, 1), :floor))
  shop.apply(:place(tile(3, 1), :shelf_4))
  shop.apply(:set_need(0, 5))
  expect par_of(shop) == "unwinnable"
  shop.apply(:place(tile(3, 1), :shelf_5))
  expect par_of(shop) == "0 moves, no panic"
}

test "a copy of each day has that day's par" {
  day = days[each(0..days.size)]
  expect par_of(copy_of(day)) == story.cost(day.par)
}

test "day 12's par follows what Gwen needs" {
  (needs, par) = each((3, "6 moves, no panic"), (4, "5 moves, 1 panic"))
  var shop = copy_of(days[11])
  shop.apply(:set_need(6, needs))
  expect par_of(shop) == par
}

test "a shop isn't playable by moves that don't win it, or if it has a problem" {
  var shop = corner_shop()
  :solved(moves) = solve(opening_of(shop.layout)) else panic("no way to win")
  expect Playable.of(shop, moves) is not none
  expect Playable.of(shop, moves[..moves.size - 1]) is none
  shop.apply(:place(tile(9, 2), :till))
  expect Playable.of(shop, moves) is none
}
