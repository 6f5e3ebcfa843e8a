// Shops that the tests share. Their tiles count from (1, 1), as a player's do.
import random
import ./design { Design, Visit, columns, copy_of, rows, squares }
import ./grid { Cell }
import ./level { Cost, Customer, Level, floor_plan, route }

pub fn tile(column: Int, row: Int) -> Cell { Cell { x: column - 1, y: row - 1 } }

pub fn visit(column: Int, row: Int, steps: Str, arrives: Int, needs: Int) -> Customer {
  Customer { name: "", route: route(column - 1, row - 1, steps), arrives, enough: needs }
}

// The plan's rows have a slash between them, and any that are left out are bare.
pub fn shop_of(plan: Str, customers: List<Customer>, title: Str = "Test") -> Design {
  floor = floor_plan(plan.replace("/", "\n"))
  copy_of(Level { title, brief: "", floor, customers, par: Cost { panics: 0, moves: 0 } })
}

pub fn corner_shop() -> Design {
  shoppers = [visit(1, 2, "RRRRRRRR", 0, 4), visit(1, 2, "RRRRRRRR", 2, 3)]
  shop_of("..1.#.4..", shoppers, title: "Corner Shop")
}
