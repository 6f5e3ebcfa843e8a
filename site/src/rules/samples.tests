// Shops and levels that the tests share, and the means to write more.
// Their tiles count from (1, 1), as a player's do.
import random
import ./days { days }
import ./design { Design, Tile, bare_shop, copy_of, names, squares }
import ./grid { Cell }
import ./level { Cost, Customer, Level, floor_plan, route }
import ./problems { has_room_for_door, problems }
import ./shop { Shop }

pub fn tile(column: Int, row: Int) -> Cell { Cell { x: column - 1, y: row - 1 } }

// She gets her name from her place in a level's list.
pub fn visit(
  column: Int,
  row: Int,
  steps: Str,
  arrives: Int,
  needs: Int,
  is_nervous: Bool = false,
) -> Customer {
  Customer { name: "", route: route(column - 1, row - 1, steps), arrives, needs, is_nervous }
}

// The plan's rows have a slash between them. A level needn't keep to the editor's size or limits.
pub fn level_of(plan: Str, take customers: List<Customer>) -> Frozen<Level> {
  for who in 0..customers.size { customers[who].name = names[who] }
  (floor, par) = (floor_plan(plan.replace("/", "\n")), Cost { panics: 0, moves: 1 })
  Frozen.of(Level { title: "Test", brief: "", floor, customers, par })
}

// The same as a shop of your own, in which any tiles that the plan leaves out are bare.
pub fn shop_of(plan: Str, customers: List<Customer>, title: Str = "Test") -> Design {
  copy_of(Level { ..level_of(plan, customers).value, title })
}

pub fn made_nervous(take shop: Design, shoppers: [Int]) -> Design {
  for who in shoppers { shop.apply(:set_nervous(who, true)) }
  shop
}

// The same level, with about two in three of its shoppers nervous.
pub fn with_nerves(take level: Level, seed: u32) -> Level {
  var rng = random.new(seed)
  for edit customer in level.customers { customer.is_nervous = rng.below(3) > 0 }
  level
}

pub fn stacks(shop: Shop) -> List<Int> { shop.shelves.map(shelf => shelf.bags) }

// Ada passes a single bag on the second turn, and Bea on the fourth. Three more are out of sight.
pub fn hidden_stock() -> Frozen<Level> {
  level_of("..1.##3/.....#.", [visit(1, 2, "RRRR", 0, 3), visit(1, 2, "RRRR", 2, 3)])
}

// The twelve days, and each again with other stacks and needs. Random play seldom wins a real day,
// but often wins one of those.
pub fn days_and_variations(seed: u32) -> List<Level> {
  var rng = random.new(seed)
  var varied = copy days
  for edit level in varied {
    for edit shelf in level.floor.shelves { shelf.bags = 2 + rng.below(5) }
    for edit customer in level.customers { customer.needs = rng.below(7) }
  }

  days + varied
}

pub fn corner_shop() -> Design {
  shoppers = [visit(1, 2, "RRRRRRRR", 0, 4), visit(1, 2, "RRRRRRRR", 2, 3)]
  shop_of("..1.#.4..", shoppers, title: "Corner Shop")
}

// Seven shoppers stop at one tile.
pub fn long_queue() -> Design {
  shoppers = List.filled_by(7, turn => visit(1, 2, "RRRRRRRR", turn, 6))
  shop_of(".......6./././././....6....", shoppers, title: "Long Queue")
}

pub fn knotty_shop() -> Design {
  shoppers = [
    visit(1, 2, "RRRUL", 5, 7),
    visit(1, 3, "D", 2, 7),
    visit(9, 4, "ULDDRDL", 4, 7),
    visit(8, 6, "ULULULLULU", 2, 7),
  ]
  shop_of(".#..2.#S./....#..2./......#../.o.oS..../5....#.../..#2..1..", shoppers, title: "Knotty")
}

pub fn knottier_shop() -> Design {
  shoppers = [
    visit(2, 1, "LDRRU", 4, 7),
    visit(1, 2, "DRDDLU", 4, 3),
    visit(9, 3, "LDLLUUU", 1, 4),
    visit(9, 3, "LULLLLLULDL", 2, 4),
  ]
  plan = "...o..#2./........#/..3.#.#../..#S....2/.....2.../##..oS#2."
  shop_of(plan, shoppers, title: "Knottier")
}

const tangled_plan = ".3......./1.S.#..../.#..o..../..#.1.#.2/.#..#..../..5S.o..#"

// The search gives up on this one.
pub fn tangled_shop() -> Design {
  shoppers = [
    visit(9, 2, "D", 3, 5),
    visit(8, 6, "LUDRLURR", 5, 7),
    visit(1, 4, "UDUD", 5, 5),
    visit(9, 2, "LLRDDDUURUULDR", 5, 7),
    visit(7, 1, "LRLRDUDUDURRDD", 3, 6),
  ]
  shop_of(tangled_plan, shoppers, title: "Tangle")
}

// This has a par, but the search gives up if the grocer begins by waiting.
pub fn unforgiving_shop() -> Design {
  shoppers = [
    visit(8, 6, "UUULRR", 5, 2),
    visit(8, 6, "LUDRLURR", 2, 6),
    visit(9, 2, "DU", 0, 5),
    visit(9, 2, "ULDDR", 5, 5),
    visit(7, 1, "LRLRDUDUDURRDD", 6, 3),
    visit(4, 1, "LRDUL", 3, 5),
    visit(2, 6, "LR", 6, 4),
  ]
  shop_of(tangled_plan, shoppers, title: "Unforgiving")
}

// A shop with no problems, in which everyone passes a shelf. It may not be possible to win.
pub fn random_shop(seed: u32, shelves: Int, stands: Int, shoppers: Int, steps: Int = 14) -> Design {
  var rng = random.new(seed)
  loop {
    var shop = bare_shop()
    var tiles = List.filled(rng.below(10), Tile.rack)
    for stand in 0..stands {
      tiles.push(if stand % 2 == 0 { :screen } else { :stand })
    }

    for _ in 0..shelves { tiles.push(Tile.all[Int(Tile.shelf_0) + rng.below(7)]) }
    for kind in tiles { shop.apply(:place(squares()[rng.below(54)], kind)) }

    floor = shop.layout.floor()
    if floor.stock() > 12 or floor.stock() < shoppers { continue }
    for _ in 0..200 {
      var busier = copy shop
      add_wanderer(edit busier, edit rng, steps)
      customers = busier.layout.customers()
      route = customers[customers.size - 1].route
      if not route[1..].any(cell => floor.shelves.any(it => it.cell.is_beside(cell))) { continue }
      if problems(floor, customers).is_empty() { shop = busier }
      if shop.layout.visits.size == shoppers { return shop }
    }
  }
}

fn add_wanderer(edit shop: Design, edit rng: random.Rng, steps: Int) {
  (who, floor) = (shop.layout.visits.size, shop.layout.floor())
  shop.apply(:add_shopper)
  shop.apply(:set_arrival(who, rng.below(7)))
  shop.apply(:set_need(who, 1 + rng.below(floor.stock() + 1) % 12))
  var choices = squares().filter(square => has_room_for_door(floor, square))
  for step in 0..=steps {
    here = choices[rng.below(choices.size)]
    shop.apply(:walk_to(who, here))
    if step > 0 and has_room_for_door(floor, here) and rng.below(4) == 0 { return }
    choices = squares().filter(square => square.is_beside(here))
  }
}
