import ./grid { Cell }
import ./shop { Cause, Shop, Shopper, on_shelves }

// The next shelf where a shopper will want sugar, and how many turns away that is.
pub data Stop { key who: Int, cell: Cell, turns: Int }

pub fn next_stop(shop: Shop, who: Int) -> Stop? {
  if shop.bags_wanted(who) == 0 { return none }
  customer = shop.level.customers[who]
  for step, cell in customer.route {
    turns = customer.arrives + step - shop.turn
    if turns > 0 and shop.shelf_beside(cell) is not none { return Stop { who, cell, turns } }
  }

  none
}

// What a shopper would count at her next shelf, if nothing were moved or taken first.
pub data Prospect { who: Int, eye: Cell, turns: Int, bags: Int, needs: Int }

pub fn Prospect.is_too_few(self) -> Bool { @bags < @needs }

// Whether her view is red.
pub fn Prospect.is_alarming(self) -> Bool { @is_too_few() }

// Whether `there` has her this many steps on, with no sugar yet, and nothing moved or taken.
spec fn is_steps_on(there: Shop, shop: Shop, who: Int, steps: Int) -> Bool {
  her = shop.level.customers[who]
  (there.level, there.shelves, there.screens) == (shop.level, shop.shelves, shop.screens)
    and there.shoppers[who] == Shopper { cell: her.route.get(shop.turn + steps - her.arrives) }
}

// This is none for a shopper who has no count to come.
pub fn prospect_of(shop: Shop, who: Int) -> Prospect? {
  // It's too few just when the shelves would frighten her there.
  claim if result is some(prospect) {
    every there: Shop {
      if (there.level, there.shelves, there.screens) == (shop.level, shop.shelves, shop.screens)
          and there.shoppers[who] == Shopper { cell: prospect.eye } {
        in_sight = there.shelves.filter(shelf => there.has_clear_line(prospect.eye, shelf.cell))
        prospect.bags == in_sight.sum(shelf => shelf.bags)
          and prospect.is_too_few() == there.shows(who, :few_bags(in_sight))
      }
    }
  }

  // It's from a tile that she has still to reach, beside a shelf.
  claim if result is some(prospect) {
    her = shop.level.customers[who]
    prospect.turns >= 1
      and her.route.get(shop.turn + prospect.turns - her.arrives) == prospect.eye
      and any shelf in shop.shelves { shelf.cell.shares_an_edge_with(prospect.eye) }
  }

  // If it's green, nothing but a basket can frighten her there, or on the way.
  claim if result is some(prospect) and not prospect.is_alarming() {
    every steps in 1..=prospect.turns {
      every there: Shop {
        if is_steps_on(there, shop, who, steps) {
          every cause: Cause { cause is :hoard(_) or not there.shows(who, cause) }
        }
      }
    }
  }

  // A calm shopper who has her bag has no next stop.
  if shop.shoppers[who].is_worried { return none }
  Stop { cell: eye, turns, .. } = try next_stop(shop, who)
  bags = on_shelves(shop.shelves_in_sight(eye))
  Prospect { who, eye, turns, bags, needs: shop.level.customers[who].enough }
}
