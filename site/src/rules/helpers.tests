import random
import ./grid { Cell }
import ./level { Cost, Customer, Level, floor_plan, route }
import ./levels { levels }
import ./shop { Shop }

pub fn at(x: Int, y: Int) -> Cell { Cell { x, y } }

pub fn level_of(plan: Str, customers: List<Customer>) -> Frozen<Level> {
  par = Cost { panics: 0, moves: 1 }
  Frozen.of(Level { title: "Test", brief: "", floor: floor_plan(plan), customers, par })
}

pub fn stacks(shop: Shop) -> List<Int> { shop.shelves.map(shelf => shelf.bags) }

// A customer who walks along the second row, from the left.
pub fn walker(name: Str, arrives: Int, enough: Int, steps: Str = "RRRR") -> Customer {
  Customer { name, route: route(0, 1, steps), arrives, enough }
}

pub fn nervous(customer: Customer) -> Customer { Customer { ..customer, is_nervous: true } }

// The same level, with about two in three of its shoppers nervous.
pub fn with_nerves(take level: Level, seed: u32) -> Level {
  var rng = random.new(seed)
  for edit customer in level.customers { customer.is_nervous = rng.below(3) > 0 }
  level
}

// Ada passes a single bag on the second turn, and Bea on the fourth. Three more are out of sight.
pub fn hidden_stock() -> Frozen<Level> {
  level_of("..1.##3\n.....#.", [walker("Ada", 0, 3), walker("Bea", 2, 3)])
}

// The twelve days, and each again with other stacks and hopes. Random play seldom wins a real day,
// but often wins one of those.
pub fn days_and_variations(seed: u32) -> List<Level> {
  var rng = random.new(seed)
  var varied = copy levels
  for edit level in varied {
    for edit shelf in level.floor.shelves { shelf.bags = 2 + rng.below(5) }
    for edit customer in level.customers { customer.enough = rng.below(7) }
  }

  levels + varied
}
