import ./grid { Cell }
import ./shop { Shop, Shopper, on_shelves }

// The next shelf where a shopper will want sugar, and how many turns away that is.
pub data Stop { key who: Int, cell: Cell, turns: Int }

pub fn next_stop(shop: Shop, who: Int) -> Stop? {
  if shop.bags_wanted(who) == 0 { return none }
  customer = shop.level.customers[who]
  for step, cell in customer.route {
    turns = customer.arrives + step - shop.turn
    if turns > 0 and shop.shelf_beside(cell) is not none { return Stop { who, cell, turns } }
  }

  none
}

// What a shopper would count at her next shelf, if nothing were moved or taken first.
pub data Prospect { who: Int, eye: Cell, bags: Int, needs: Int }

pub fn Prospect.is_too_few(self) -> Bool { @bags < @needs }

// This is none for a shopper who has no count to come.
pub fn prospect_of(shop: Shop, who: Int) -> Prospect? {
  // It's too few just when the shelves would frighten her there.
  claim if result is some(prospect) {
    every there: Shop {
      if (there.level, there.shelves, there.screens) == (shop.level, shop.shelves, shop.screens)
          and there.shoppers[who] == Shopper { cell: prospect.eye } {
        in_sight = there.shelves.filter(shelf => there.has_clear_line(prospect.eye, shelf.cell))
        prospect.bags == in_sight.sum(shelf => shelf.bags)
          and prospect.is_too_few() == there.shows(who, :few_bags(in_sight))
      }
    }
  }

  // A calm shopper who has her bag has no next stop.
  if shop.shoppers[who].is_worried { return none }
  eye = (try next_stop(shop, who)).cell
  bags = on_shelves(shop.shelves_in_sight(eye))
  Prospect { who, eye, bags, needs: shop.level.customers[who].enough }
}
