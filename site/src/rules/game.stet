// One attempt at a level: the moves so far, all that has happened, and how it has turned out.
import ./level { Cost, Level }
import ./shop { Move, Shop }
import ./turn { Scene }

pub type Outcome = open | won | lost

pub type Game {
  pub readonly shop: Shop,
  pub readonly moves: List<Move> = [],
  pub readonly scenes: List<Scene>,
}
  // The history has one panic for each worried shopper, and no other. In its scene, she can see the
  // cause.
  claim every who in 0..@shop.shoppers.size {
    @scenes.count(scene => scene.is_panic_of(who))
      == if @shop.shoppers[who].is_worried { 1 } else { 0 }
  }
  claim every scene in @scenes { scene.is_truthful() and scene.shop.level == @shop.level }
  // The history ends with the shop as it stands, and has one move for each turn.
  claim @scenes.size > 0 and @scenes[@scenes.size - 1].shop == @shop
  claim @moves.size == @shop.turn
  // Nobody looks or takes before the first step. From then on, nothing frightening is overlooked.
  claim if @shop.turn == 0 {
    every shopper in @shop.shoppers {
      not shopper.is_worried and shopper.basket == 0 and shopper.bought == 0
    }
  } else {
    @shop.has_nothing_overlooked()
  }

pub fn Game.new(level: Frozen<Level>) -> Game {
  shop = Shop(level)
  Game { shop, scenes: [Scene { event: :opened, shop }] }
}

pub fn has_left_empty_handed(shop: Shop, who: Int) -> Bool {
  shop.level.customers[who].has_left_by(shop.turn) and shop.shoppers[who].bought == 0
}

pub fn outcome(shop: Shop) -> Outcome {
  claim (result == :won) == every shopper in shop.shoppers { shopper.bought >= 1 }
  claim (result == :lost) == any who in 0..shop.shoppers.size {
    shop.turn >= shop.level.customers[who].arrives + shop.level.customers[who].route.size
      and shop.shoppers[who].bought == 0
  }

  if shop.shoppers.all(shopper => shopper.bought > 0) { return :won }
  for who in 0..shop.shoppers.size {
    if has_left_empty_handed(shop, who) { return :lost }
  }

  :open
}

pub fn panics(shop: Shop) -> Int { shop.shoppers.count(shopper => shopper.is_worried) }

// Whether everyone has sugar, and will now walk out without any more panic.
pub fn is_settled(shop: Shop) -> Bool {
  claim if result {
    every shopper in shop.shoppers { shopper.basket + shopper.bought >= 1 }
  }

  if not shop.shoppers.all(shopper => shopper.has_sugar()) { return false }
  var later = copy shop
  while outcome(later) == :open { _ = turn.play(edit later, :wait) }
  panics(later) == panics(shop)
}

// This does nothing if the move isn't allowed, or the game is over.
pub fn Game.play(edit self, move: Move) {
  spec is_taken = outcome(old @shop) == :open and (old @shop).allows(move)
  claim if is_taken { @moves == old @moves + [move] } else { identical(self, old self) }
  claim @scenes.starts_with(old @scenes)

  // The new scenes are of this turn, and begin with the move that was chosen.
  spec first = (old @scenes).size
  claim if is_taken { turn.tells_of(@scenes[first..], @shop) }
  claim if is_taken { @scenes[first].shop.is_left_by(move, old @shop) }

  if outcome(@shop) != :open or not @shop.allows(move) { return }
  scenes = turn.play(edit @shop, move)
  @scenes.append(scenes)
  @moves.push(move)
}

// The game after one more turn, or none if the rules don't allow that move.
pub fn Game.after(take self, move: Move) -> Game? {
  claim (result is none) == (outcome(@shop) != :open or not @shop.allows(move))
  claim if result is some(next) {
    next.moves == @moves + [move] and next.shop.level == @shop.level
  }

  if outcome(@shop) != :open or not @shop.allows(move) { return none }
  @play(move)
  self
}

pub spec fn Game.after_all(self, moves: [Move]) -> Game? {
  if moves.is_empty() { return self }
  (try @after_all(moves[..moves.size - 1])).after(moves[moves.size - 1])
}

// Goes back to the last turn on which the grocer had something to decide.
pub fn Game.undo(edit self) {
  claim @shop.level == old @shop.level and Game(@shop.level).after_all(@moves) == self

  var earlier = Game(@shop.level)
  var ahead = copy earlier
  for move in @moves {
    invariant ahead.shop.level == @shop.level and Game(@shop.level).after_all(ahead.moves) == ahead

    if is_settled(ahead.shop) { break }
    earlier = ahead
    ahead = ahead.after(move) else panic("a game has only moves that were allowed")
  }

  self = earlier
}

pub fn Game.cost(self) -> Cost {
  Cost { panics: panics(@shop), moves: @moves.count(move => move != :wait) }
}

// A win earns a star, one with as few panics as par earns two, and one that matches par three.
pub fn Game.stars(self) -> Int {
  spec worried = @shop.shoppers.count(shopper => shopper.is_worried)
  spec moved = @moves.count(move => move != :wait)
  spec best = @shop.level.par
  claim 0 <= result <= 3
  claim (result >= 1) == every shopper in @shop.shoppers { shopper.bought >= 1 }
  claim (result >= 2) == (result >= 1 and worried <= best.panics)
  claim (result == 3) == (result >= 2 and (worried < best.panics or moved <= best.moves))

  if outcome(@shop) != :won { return 0 }
  (cost, par) = (@cost(), @shop.level.par)
  if cost <= par { 3 } else if cost.panics <= par.panics { 2 } else { 1 }
}

// The stars that a settled game will end with, or none while the grocer has something to decide.
pub fn Game.assured_stars(self) -> Int? {
  if not is_settled(@shop) { return none }
  var later = copy self
  while outcome(later.shop) == :open { later.play(:wait) }
  later.stars()
}
