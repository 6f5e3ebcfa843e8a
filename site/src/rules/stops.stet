import ./grid { Cell }
import ./level { Customer }
import ./shop { Cause, Shop, Shopper, on_shelves }

// The next shelf where a shopper will want sugar, and how many turns away that is.
pub data Stop { key who: Int, cell: Cell, turns: Int }

pub fn next_stop(shop: Shop, who: Int) -> Stop? {
  // She has still to reach it, and comes to no other shelf first.
  claim if result is some(stop) {
    her = shop.level.customers[who]
    stop.turns >= 1
      and her.route.get(shop.turn + stop.turns - her.arrives) == stop.cell
      and every steps in 1..=stop.turns {
        if her.route.get(shop.turn + steps - her.arrives) is some(cell) {
          (steps == stop.turns)
            == any shelf in shop.shelves { shelf.cell.shares_an_edge_with(cell) }
        }
      }
  }

  if shop.bags_wanted(who) == 0 { return none }
  customer = shop.level.customers[who]
  for step, cell in customer.route {
    turns = customer.arrives + step - shop.turn
    if turns > 0 and shop.shelf_beside(cell) is not none { return Stop { who, cell, turns } }
  }

  none
}

// What a shopper would count at her next shelf, if nothing were moved or taken first. If she's
// nervous and would see a bare shelf by then, `bare_in` is in how many turns.
//
// A view is less than this. It's just what's in sight from a tile, its `eye`, and any shopper or
// tile has one. Only a calm shopper with a count to come has a prospect too, which gives her view
// its words and its color.
pub data Prospect { who: Int, eye: Cell, turns: Int, bags: Int, needs: Int, bare_in: Int? }

pub fn Prospect.is_too_few(self) -> Bool { @bags < @needs }

// Whether her view is red.
pub fn Prospect.is_alarming(self) -> Bool { @is_too_few() or @bare_in is not none }

// Whether `there` has her this many steps on, with no sugar yet, and nothing moved or taken.
spec fn is_steps_on(there: Shop, shop: Shop, who: Int, steps: Int) -> Bool {
  her = shop.level.customers[who]
  (there.level, there.shelves, there.screens) == (shop.level, shop.shelves, shop.screens)
    and there.shoppers[who] == Shopper { cell: her.route.get(shop.turn + steps - her.arrives) }
}

// This is none for a shopper who has no count to come.
pub fn prospect_of(shop: Shop, who: Int) -> Prospect? {
  // It's from her next stop.
  claim if result is some(prospect) {
    next_stop(shop, who) == Stop { who, cell: prospect.eye, turns: prospect.turns }
  }

  // It's too few just when the shelves would frighten her there.
  claim if result is some(prospect) {
    every there: Shop {
      if is_steps_on(there, shop, who, prospect.turns) {
        in_sight = there.shelves.filter(shelf => there.has_clear_line(prospect.eye, shelf.cell))
        prospect.bags == in_sight.sum(shelf => shelf.bags)
          and prospect.is_too_few() == there.shows(who, :few_bags(in_sight))
      }
    }
  }

  // If it's green, nothing but a basket can frighten her there, or on the way.
  claim if result is some(prospect) and not prospect.is_alarming() {
    every steps in 1..=prospect.turns {
      every there: Shop {
        if is_steps_on(there, shop, who, steps) {
          every cause: Cause { cause is :hoard(_) or not there.shows(who, cause) }
        }
      }
    }
  }

  // It warns of a bare shelf just when one would frighten her by then, and gives the first time.
  claim if result is some(prospect) {
    every steps in 1..=prospect.turns {
      every there: Shop {
        if is_steps_on(there, shop, who, steps) and steps <= (prospect.bare_in else steps) {
          (prospect.bare_in == steps)
            == (there.shoppers[who].cell is some(cell)
              and there.shows(who, :bare_shelves(there.bare_shelves_seen_near(cell))))
        }
      }
    }
  }

  // It never warns of one that she'd see only after her shelf.
  claim if result is some(prospect) and prospect.bare_in is some(steps) {
    1 <= steps <= prospect.turns
  }

  // A calm shopper who has her bag has no next stop.
  if shop.shoppers[who].is_worried { return none }
  Stop { cell: eye, turns, .. } = try next_stop(shop, who)
  bags = on_shelves(shop.shelves_in_sight(eye))
  customer = shop.level.customers[who]
  bare_in = if customer.is_nervous { turns_to_bare_shelf(shop, customer, turns) } else { none }
  Prospect { who, eye, turns, bags, needs: customer.needs, bare_in }
}

fn turns_to_bare_shelf(shop: Shop, customer: Customer, within: Int) -> Int? {
  claim if result is some(turns) { 1 <= turns <= within }
  claim every turns in 1..=(result else within) {
    (result == turns)
      == (customer.route.get(shop.turn + turns - customer.arrives) is some(cell)
        and shop.bare_shelves_seen_near(cell).size > 0)
  }

  for turns in 1..=within {
    cell = customer.cell_on(shop.turn + turns) else continue
    if not shop.bare_shelves_in_sight_near(cell).is_empty() { return turns }
  }

  none
}
