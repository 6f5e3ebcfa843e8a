// A shop at one instant, and the few things that can happen to it. No other file can change a Shop.
import json { Json }
import ./grid { Cell, is_clear }
import ./level { Level, Shelf, shelf_capacity }

pub const basket_size = 4

// A stack goes between two shelves, and those and the screens are named by their positions in the
// Shop's lists.
pub type Move = wait | stack(from: Int, to: Int) | screen(which: Int, to: Cell)
pub Move is Json

// What frightened a shopper: all the shelves that she could see, someone else's basket, or the bare
// shelves that she could see near her.
pub type Cause =
  | few_bags(shelves: List<Shelf>)
  | hoard(owner: Int)
  | bare_shelves(shelves: List<Shelf>)

// How a level's Customer is getting on, which is all that changes about her during a game.
// `cell` is none while she's outside. Her bags go from `basket` to `bought` when she leaves.
pub data Shopper { cell: Cell?, basket: Int = 0, bought: Int = 0, is_worried: Bool = false }

pub fn Shopper.has_sugar(self) -> Bool { @basket + @bought > 0 }

// One bag looks like anyone's shopping, however worried its owner is.
pub fn Shopper.is_hoarding(self) -> Bool { @basket > 1 }

// The shoppers are in the same order as the level's customers, and `who` is a position in both.
pub type Shop {
  pub readonly level: Frozen<Level>,
  pub readonly shelves: List<Shelf>,
  pub readonly screens: List<Cell>,
  pub readonly shoppers: List<Shopper>,
  pub readonly turn: Int = 0,
}
  // Bags on shelves, in baskets and sold always add up to the starting stock.
  claim @shelves.sum(shelf => shelf.bags)
      + @shoppers.sum(shopper => shopper.basket)
      + @shoppers.sum(shopper => shopper.bought)
    == @level.floor.shelves.sum(shelf => shelf.bags)
  claim every shopper in @shoppers { 0 <= shopper.basket <= basket_size and shopper.bought >= 0 }
  claim @shoppers.size == @level.customers.size
  // A calm shopper never has more than one bag.
  claim every shopper in @shoppers { shopper.is_worried or shopper.basket + shopper.bought <= 1 }

pub fn on_shelves(shelves: [Shelf]) -> Int { shelves.sum(shelf => shelf.bags) }
pub fn in_baskets(shoppers: [Shopper]) -> Int { shoppers.sum(shopper => shopper.basket) }
pub fn sold(shoppers: [Shopper]) -> Int { shoppers.sum(shopper => shopper.bought) }

pub fn Shop.new(level: Frozen<Level>) -> Shop {
  claim result.level == level and result.turn == 0
  claim result.shelves == level.floor.shelves and result.screens == level.floor.screens
  claim every who, shopper in result.shoppers {
    shopper == Shopper { cell: level.customers[who].cell_on(0) }
  }

  shoppers = level.customers.map(customer => Shopper { cell: customer.cell_on(0) })
  Shop { level, shelves: level.floor.shelves, screens: level.floor.screens, shoppers }
}

pub fn Shop.everyone(self) -> List<Int> { List.filled_by(@shoppers.size, who => who) }

pub fn Shop.allows(self, move: Move) -> Bool {
  match move {
    :wait => true
    :stack(from, to) => from != to
      and @shelves.get(from) is some(source)
      and @shelves.get(to) is some(target)
      and source.bags > 0
      and target.bags < shelf_capacity
    :screen(which, to) =>
      0 <= which < @screens.size and @level.floor.stands.has(to) and not @screens.has(to)
  }
}

pub fn Shop.legal_moves(self) -> List<Move> {
  var moves: List<Move> = [:wait]
  for from in 0..@shelves.size {
    for to in 0..@shelves.size { moves.push(:stack(from, to)) }
  }

  for which in 0..@screens.size {
    for stand in @level.floor.stands { moves.push(:screen(which, stand)) }
  }

  moves.filter(move => @allows(move))
}

// Whether the shelves stand in the same places, whatever is on them.
pub spec fn Shop.has_same_shelves_as(self, other: Shop) -> Bool {
  @shelves.size == other.shelves.size
    and every at, shelf in @shelves { shelf.cell == other.shelves[at].cell }
}

// Whether the stacks and the screens are just as this move leaves them.
pub spec fn Shop.is_left_by(self, move: Move, before: Shop) -> Bool {
  @has_same_shelves_as(before) and match move {
    :wait => @shelves == before.shelves and @screens == before.screens
    :stack(from, to) => @screens == before.screens
      and @shelves[to].bags > before.shelves[to].bags
      and (@shelves[from].bags == 0 or @shelves[to].bags == 6)
      and every at, shelf in @shelves { at == from or at == to or shelf == before.shelves[at] }
    :screen(which, to) => @shelves == before.shelves
      and @screens.size == before.screens.size
      and @screens[which] == to
      and @level.floor.stands.has(to)
      and not before.screens.has(to)
      and every at, screen in @screens { at == which or screen == before.screens[at] }
  }
}

// Makes the grocer's move. If a stack is too big for its new shelf, the rest of it stays behind.
pub fn Shop.rearrange(edit self, move: Move) {
  require @allows(move)
  claim @shoppers == old @shoppers and @turn == old @turn and @level == old @level
  claim @is_left_by(move, old self)

  match move {
    :wait => {}
    :stack(from, to) => {
      bags = min(@shelves[from].bags, shelf_capacity - @shelves[to].bags)
      @shelves[from].bags -= bags
      @shelves[to].bags += bags
    }
    :screen(which, to) => @screens[which] = to
  }
}

// Whether she has gone to `cell` with all that she had, and has bought it if that's outside.
pub spec fn Shopper.has_stepped(self, before: Shopper, cell: Cell?) -> Bool {
  @cell == cell
    and @is_worried == before.is_worried
    and @basket + @bought == before.basket + before.bought
    and @basket == if cell is none { 0 } else { before.basket }
}

pub spec fn Shop.has_everyone_on_her_route(self) -> Bool {
  every who, shopper in @shoppers { shopper.cell == @level.customers[who].cell_on(@turn) }
}

// Everyone takes a step along her route.
pub fn Shop.walk(edit self) {
  claim @turn == old @turn + 1 and @level == old @level
  claim @shelves == old @shelves and @screens == old @screens
  claim every who, shopper in @shoppers {
    shopper.has_stepped(old @shoppers[who], @level.customers[who].cell_on(@turn))
  }

  @turn += 1
  for who in 0..@shoppers.size { @step(who) }
}

// A shopper who steps out of the door has bought what's in her basket.
fn Shop.step(edit self, who: Int) {
  edit shopper = @shoppers[who]
  shopper.cell = @level.customers[who].cell_on(@turn)
  if shopper.cell is none {
    shopper.bought += shopper.basket
    shopper.basket = 0
  }
}

// Shoppers look all around them, and over shelves and each other, but not past a rack or a screen.
pub spec fn Shop.has_clear_line(self, from: Cell, to: Cell) -> Bool {
  (every rack in @level.floor.racks { not rack.touches_line(from, to) })
    and (every screen in @screens { not screen.touches_line(from, to) })
}

pub fn Shop.is_in_sight(self, from: Cell, to: Cell) -> Bool {
  claim result == @has_clear_line(from, to)

  is_clear(from, to, @level.floor.racks) and is_clear(from, to, @screens)
}

pub fn Shop.shelves_in_sight(self, from: Cell) -> List<Shelf> {
  claim result == @shelves.filter(shelf => @has_clear_line(from, shelf.cell))

  @shelves.filter(shelf => @is_in_sight(from, shelf.cell))
}

pub spec fn Shop.bare_shelves_seen_near(self, eye: Cell) -> [Shelf] {
  @shelves.filter(
    shelf => shelf.bags == 0
      and shelf.cell.is_within_two_of(eye)
      and @has_clear_line(eye, shelf.cell)
  )
}

pub fn Shop.bare_shelves_in_sight_near(self, eye: Cell) -> List<Shelf> {
  claim result == @bare_shelves_seen_near(eye)

  @shelves.filter(
    shelf => shelf.bags == 0 and shelf.cell.is_near(eye) and @is_in_sight(eye, shelf.cell)
  )
}

fn Shop.hoarder_in_sight(self, from: Cell) -> Int? {
  @shoppers.find_where(
    other => other.is_hoarding() and other.cell is some(cell) and @is_in_sight(from, cell)
  )
}

// No day has a route that passes two shelves at once, but if one did, this would be the first.
pub fn Shop.shelf_beside(self, cell: Cell) -> Int? {
  claim result == @shelves.find_where(shelf => shelf.cell.shares_an_edge_with(cell))

  @shelves.find_where(shelf => shelf.cell.is_beside(cell))
}

pub spec fn Shop.has_reason_to_count(self, who: Int) -> Bool {
  shopper = @shoppers.get(who) else return false
  cell = shopper.cell else return false
  shopper.basket == 0
    and shopper.bought == 0
    and any shelf in @shelves { shelf.cell.shares_an_edge_with(cell) }
}

// When her turn to look comes, a shopper counts the bags if she's beside a shelf and has no sugar.
pub fn Shop.is_counting(self, who: Int) -> Bool {
  claim result == @has_reason_to_count(who)

  shopper = @shoppers[who]
  shopper.cell is some(cell) and not shopper.has_sugar() and @shelf_beside(cell) is not none
}

// Whether she can see this from where she stands, and it's enough to frighten her.
pub spec fn Shop.shows(self, who: Int, cause: Cause) -> Bool {
  shopper = @shoppers.get(who) else return false
  customer = @level.customers.get(who) else return false
  eye = shopper.cell else return false
  match cause {
    :few_bags(shelves) => @has_reason_to_count(who)
      and shelves == @shelves.filter(shelf => @has_clear_line(eye, shelf.cell))
      and shelves.sum(shelf => shelf.bags) < customer.needs
    :hoard(owner) => owner != who
      and @shoppers.get(owner) is some(other)
      and other.basket >= 2
      and other.cell is some(cell)
      and @has_clear_line(eye, cell)
    :bare_shelves(shelves) => customer.is_nervous
      and shopper.basket + shopper.bought == 0
      and shelves == @bare_shelves_seen_near(eye)
      and shelves.size > 0
  }
}

pub spec fn Shop.shows_nothing_alarming(self, who: Int) -> Bool {
  opaque
  every cause: Cause { not @shows(who, cause) }
}

// Whether every shopper who has something frightening in sight is worried.
pub spec fn Shop.has_nothing_overlooked(self) -> Bool {
  every who, shopper in @shoppers { shopper.is_worried or @shows_nothing_alarming(who) }
}

fn Shop.cause_for_alarm(self, who: Int) -> Cause? {
  eye = try @shoppers[who].cell
  if @hoarder_in_sight(eye) is some(owner) { return :hoard(owner) }
  customer = @level.customers[who]
  if @is_counting(who) {
    shelves = @shelves_in_sight(eye)
    if on_shelves(shelves) < customer.needs { return :few_bags(shelves) }
  }

  if not customer.is_nervous or @shoppers[who].has_sugar() { return none }
  bare = @bare_shelves_in_sight_near(eye)
  if bare.is_empty() { none } else { :bare_shelves(bare) }
}

// She looks around. If that makes her panic, this returns what she saw.
pub fn Shop.look(edit self, who: Int) -> Cause? {
  claim if result is some(cause) { @shoppers[who].is_worried and @shows(who, cause) }
  claim if result is none { identical(self, old self) }
  claim if old @shoppers[who].is_worried { result is none }

  // Only a basket can frighten a shopper who has sugar, and a bare shelf only one who's nervous.
  claim if @shoppers[who].has_sugar() { result is none or result is some(:hoard(_)) }
  claim if result is some(:bare_shelves(_)) { @level.customers[who].is_nervous }

  // A bare shelf is the cause only when nothing else is.
  claim if result is some(:bare_shelves(_)) {
    every cause: Cause { cause is :bare_shelves(_) or not @shows(who, cause) }
  }

  // Nothing that should frighten her is overlooked.
  claim @shoppers[who].is_worried or @shows_nothing_alarming(who)

  // Looking changes nothing but her own mind.
  claim @shelves == old @shelves and @screens == old @screens and @turn == old @turn
  claim @shoppers[who] == Shopper { ..old @shoppers[who], is_worried: @shoppers[who].is_worried }
  claim every other, shopper in @shoppers { other == who or shopper == old @shoppers[other] }
  claim every other in 0..@shoppers.size {
    if (old self).shows_nothing_alarming(other) { @shows_nothing_alarming(other) }
  }

  if @shoppers[who].is_worried { return none }
  cause = try @cause_for_alarm(who)
  @shoppers[who].is_worried = true
  cause
}

// Whether she's at a shelf that still has a bag for her. A worried shopper wants four in her
// basket, and a calm one wants just one in all.
pub spec fn Shop.has_more_for(self, who: Int) -> Bool {
  opaque
  shopper = @shoppers.get(who) else return false
  cell = shopper.cell else return false
  at = @shelves.find_where(shelf => shelf.cell.shares_an_edge_with(cell)) else return false
  @shelves[at].bags > 0
    and if shopper.is_worried { shopper.basket < 4 } else { shopper.basket + shopper.bought == 0 }
}

// She takes what she wants from the shelf beside her, and this returns how many bags that was.
pub fn Shop.grab(edit self, who: Int) -> Int {
  // She doesn't stop until she has all that she wants, or the shelf is empty.
  claim not @has_more_for(who)
  claim (result > 0) == (old self).has_more_for(who)
  claim result >= 0 and @shoppers[who].basket == old @shoppers[who].basket + result
  claim @shoppers[who] == Shopper { ..old @shoppers[who], basket: @shoppers[who].basket }
  claim @shoppers[who].basket <= 4

  // The bags come from beside her, and not from another shelf or another basket.
  claim every at, shelf in @shelves {
    shelf == old @shelves[at]
      or (@shoppers[who].cell is some(here) and shelf.cell.shares_an_edge_with(here))
  }

  claim every other, shopper in @shoppers { other == who or shopper == old @shoppers[other] }
  claim every other in 0..@shoppers.size {
    if @has_more_for(other) { (old self).has_more_for(other) }
  }

  cell = @shoppers[who].cell else return 0
  shelf = @shelf_beside(cell) else return 0
  bags = min(@bags_wanted(who), @shelves[shelf].bags)
  @shelves[shelf].bags -= bags
  @shoppers[who].basket += bags
  bags
}

pub fn Shop.bags_wanted(self, who: Int) -> Int {
  shopper = @shoppers[who]
  if shopper.is_worried { return basket_size - shopper.basket }
  if shopper.has_sugar() { 0 } else { 1 }
}
