import ./grid { Cell }
import ./level { Customer, Shelf }
import ./samples { level_of, stacks, tile, visit }

// Ada and Bea come from the two ends of an aisle, and each reaches a shelf on the first turn.
fn facing_pair(top_row: Str, bea_needs: Int) -> Shop {
  bea = visit(5, 2, "LR", 0, bea_needs)
  Shop(level_of("{top_row}/.....", [visit(1, 2, "RRRR", 0, 5), bea]))
}

test "one shopper's grab frightens the next, whose basket frightens the first" {
  var shop = facing_pair(".2.3.", 5)
  scenes = play(edit shop, :wait)
  expect scenes.map(scene => scene.event) == [
    :walked,
    :reassured(0),
    :took(0, 1),
    :panicked(1, :few_bags([
      Shelf { cell: tile(2, 1), bags: 1 },
      Shelf { cell: tile(4, 1), bags: 3 },
    ])),
    :took(1, 3),
    :panicked(0, :hoard(1)),
  ]
  expect stacks(scenes[3].shop) == [1, 3]
  expect scenes[5].shop == shop
}

test "a shopper at an empty shelf is still counting when the next one grabs" {
  var shop = facing_pair(".2.3.", 5)
  events = play(edit shop, :stack(0, 1)).map(scene => scene.event)
  expect events[..5] == [:moved(:stack(0, 1)), :walked, :reassured(0), :reassured(1), :took(1, 1)]
  expect events[5..] == [:panicked(0, :few_bags(shop.shelves))]
  expect stacks(shop) == [0, 4]
}

test "a calm shopper at an empty shelf walks on to the next" {
  var shop = Shop(level_of(".0.3./.....", [visit(1, 2, "RRRR", 0, 3)]))
  for _ in 0..3 { _ = play(edit shop, :wait) }
  expect stacks(shop) == [0, 2]
}

test "a shopper who's alarmed after taking her bag raids the next shelf" {
  var shop = facing_pair(".2.6.", 9)
  for _ in 0..3 { _ = play(edit shop, :wait) }
  expect shop.shoppers.map(shopper => shopper.basket + shopper.bought) == [3, 4]
}

// Each panic of a day on which the grocer only waits, as its turn, its shopper and its cause.
fn panics_on(plan: Str, customers: List<Customer>) -> List<(Int, Int, Cause)> {
  var shop = Shop(level_of(plan, customers)), found = List<(Int, Int, Cause)>()
  for _ in 0..10 {
    for scene in play(edit shop, :wait) {
      if scene.event is :panicked(who, cause) { found.push((shop.turn, who, cause)) }
    }
  }

  found
}

fn bare(cells: [Cell]) -> Cause { :bare_shelves(cells.map(cell => Shelf { cell, bags: 0 })) }

test "a bare shelf frightens a nervous shopper from two columns and two rows away, and no more" {
  (x, y) = (each(1..=7), each(1..=7))
  if (x, y) == (4, 4) { return }
  plan =
    List.filled_by(7, row => if row + 1 == y { ".".repeat(x - 1) + "0" } else { "." }).join("/")

  // She needs no bags, so her count can't be what frightens her.
  ada = visit(4, 4, "", 1, 0)
  expect panics_on(plan, [ada]) == []
  expect panics_on(plan, [Customer { ..ada, is_nervous: true }])
    == if 2 <= x <= 6 and 2 <= y <= 6 { [(1, 0, bare([tile(x, y)]))] } else { [] }
}

test "a rack or a screen hides a bare shelf, until she has walked round it" {
  ada = visit(1, 2, "RRRR", 0, 1, is_nervous: true)
  expect panics_on("...../...../...../.0...", [ada]) == [(1, 0, bare([tile(2, 4)]))]
  expect panics_on("...../...../.{each("#", "S")}.../.0...", [ada]) == []
  expect panics_on("...../...../.{each("#", "S")}.../..0..", [ada]) == [(2, 0, bare([tile(3, 4)]))]
}

test "the cause has every bare shelf that she sees near her, and no other shelf" {
  plan = "0.10.0/....../.#..../.0.0.."
  expect panics_on(plan, [visit(1, 2, "RRRR", 0, 1, is_nervous: true)])
    == [(1, 0, bare([tile(1, 1), tile(4, 1)]))]
}

test "a bare shelf counts on her first tile, unless that's before the first step" {
  plan = "...../...../...../0...."
  ada = visit(3, 2, "RR", 0, 1, is_nervous: true)
  expect panics_on(plan, [ada]) == []
  expect panics_on(plan, [Customer { ..ada, arrives: 1 }]) == [(1, 0, bare([tile(1, 4)]))]
}

test "once she has her bag, no bare shelf frightens her" {
  expect panics_on(".1..0", [visit(1, 2, "RRRR", 0, 1, is_nervous: true)]) == []
}

test "a basket or too few bags is the cause, if she sees a bare shelf at the same look" {
  expect panics_on(".0...1", [visit(1, 2, "RRRR", 0, 1, is_nervous: true)])
    == [(1, 0, bare([tile(2, 1)]))]
  expect panics_on(".0...1", [visit(1, 2, "RRRR", 0, 2, is_nervous: true)])
    is [(1, 0, :few_bags(_))]
  pair: List<Customer> = [visit(1, 2, "RRRR", 0, 9), visit(1, 2, "RRRR", 1, 1, is_nervous: true)]
  expect panics_on(".1...", pair)[1] == (1, 1, bare([tile(2, 1)]))
  expect panics_on(".2...", pair)[1] == (1, 1, :hoard(0))
}
