import ./grid { Cell }
import ./shop { Shop }

// The next shelf where a shopper will want sugar, and how many turns away that is.
pub data Stop { key who: Int, cell: Cell, turns: Int }

pub fn next_stop(shop: Shop, who: Int) -> Stop? {
  if shop.bags_wanted(who) == 0 { return none }
  customer = shop.level.customers[who]
  for step, cell in customer.route {
    turns = customer.arrives + step - shop.turn
    if turns > 0 and shop.shelf_beside(cell) is not none { return Stop { who, cell, turns } }
  }

  none
}
