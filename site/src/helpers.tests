import ./grid { Cell }
import ./level { Cost, Customer, Level, floor_plan }
import ./shop { Shop }

pub fn at(x: Int, y: Int) -> Cell { Cell { x, y } }

pub fn level_of(plan: Str, customers: List<Customer>) -> Frozen<Level> {
  par = Cost { panics: 0, moves: 1 }
  Frozen.of(Level { title: "Test", brief: "", floor: floor_plan(plan), customers, par })
}

pub fn stacks(shop: Shop) -> List<Int> { shop.shelves.map(shelf => shelf.bags) }
