import ./grid { Cell }
import ./level { Cost, Customer, Level, floor_plan, route }
import ./shop { Shop }

pub fn at(x: Int, y: Int) -> Cell { Cell { x, y } }

pub fn level_of(plan: Str, customers: List<Customer>) -> Frozen<Level> {
  par = Cost { panics: 0, moves: 1 }
  Frozen.of(Level { title: "Test", brief: "", floor: floor_plan(plan), customers, par })
}

pub fn stacks(shop: Shop) -> List<Int> { shop.shelves.map(shelf => shelf.bags) }

// A customer who walks along the second row, from the left.
pub fn walker(name: Str, arrives: Int, enough: Int, steps: Str = "RRRR") -> Customer {
  Customer { name, route: route(0, 1, steps), arrives, enough }
}

// Ada passes a single bag on the second turn, and Bea on the fourth. Three more are out of sight.
pub fn hidden_stock() -> Frozen<Level> {
  level_of("..1.##3\n.....#.", [walker("Ada", 0, 3), walker("Bea", 2, 3)])
}
