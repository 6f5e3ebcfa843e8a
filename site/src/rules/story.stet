// Puts scenes into words.
import ./grid { Cell }
import ./level { Cost }
import ./shop { Cause, Shop, on_shelves }
import ./stops { Prospect }
import ./turn { Scene }

pub fn name(shop: Shop, who: Int) -> Str { shop.level.customers[who].name }

// As in "Ada, Bea and Cora".
pub fn names(shop: Shop, shoppers: [Int]) -> Text {
  var text = ""
  for index, who in shoppers {
    if index > 0 {
      text.add(if index == shoppers.size - 1 { " and " } else { ", " })
    }

    text.add(name(shop, who))
  }

  text
}

pub fn bags(count: Int) -> Text { count.with_noun("bag", "bags") }
pub fn shoppers(count: Int) -> Text { count.with_noun("shopper", "shoppers") }

// The column and then the row, from (1, 1) at the top left.
pub fn tile(cell: Cell) -> Text { "({cell.x + 1}, {cell.y + 1})" }

pub fn bags_in_sight(shop: Shop, who: Int) -> Int {
  on_shelves(shop.shelves_in_sight(shop.shoppers[who].cell else return 0))
}

// What she saw, in words that can follow "sees" or "saw".
pub fn sight(shop: Shop, who: Int, cause: Cause) -> Text {
  match cause {
    :few_bags(shelves) =>
      "{on_shelves(shelves)} of the {bags(shop.level.customers[who].needs)} she hoped for"
    :hoard(owner) => "{shop.shoppers[owner].basket} bags in {name(shop, owner)}’s basket"
    :bare_shelves(_) => "a bare shelf"
  }
}

pub fn caption(scene: Scene) -> Text {
  shop = scene.shop
  match scene.event {
    :opened => "The shop opens, with {bags(shop.level.floor.stock())} in stock."
    :moved(:screen(_, _)) => "You move a screen."
    :moved(_) => "You move a stack."
    :walked => "The shoppers take a step."
    :reassured(who) => "{name(shop, who)} sees {bags(bags_in_sight(shop, who))}, which is plenty."
    :panicked(who, cause) => "{name(shop, who)} sees {sight(shop, who, cause)}, and panics!"
    :took(who, count) if shop.shoppers[who].is_worried =>
      "{name(shop, who)} snatches {bags(count)}."
    :took(who, _) => "{name(shop, who)} takes one bag."
  }
}

pub fn prospect(shop: Shop, ahead: Prospect) -> Text {
  her = name(shop, ahead.who)
  count = "From her next shelf, {her} can see {bags(ahead.bags)}, and needs {ahead.needs}."
  turns = ahead.bare_in else return count
  "{count} She will see a bare shelf in {turns.with_noun("turn", "turns")}."
}

pub fn news(shop: Shop, who: Int) -> Text {
  (customer, shopper) = (shop.level.customers[who], shop.shoppers[who])
  if customer.has_left_by(shop.turn) {
    if shopper.has_sugar() { "Left with {bags(shopper.bought)}" } else { "Left with nothing" }
  } else if shopper.is_worried {
    if shopper.has_sugar() { "Worried, has {bags(shopper.basket)}" } else { "Worried, has nothing" }
  } else {
    if shopper.has_sugar() { "Has her bag" } else { "Needs to see {bags(customer.needs)}" }
  }
}

pub fn cost(spent: Cost) -> Text {
  panics = if spent.panics == 0 { "no panic" } else { spent.panics.with_noun("panic", "panics") }
  "{spent.moves.with_noun("move", "moves")}, {panics}"
}
