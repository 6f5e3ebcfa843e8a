import random
import ./days { days }
import ./model { Model }
import ./samples { days_and_variations, hidden_stock, random_shop, tile, with_nerves }
import ./shop { on_shelves }

fn played(moves: [Move]) -> Game {
  var game = Game(hidden_stock())
  for move in moves { game.play(move) }
  game
}

fn played_out(moves: [Move]) -> Game { played(moves + List.filled(20, Move.wait)) }

fn day(number: Int) -> Game { Game(Frozen.of(days[number - 1])) }

fn has_looked(game: Game, who: Int) -> Bool {
  game.scenes.any(scene => scene.event == :reassured(who) or scene.is_panic_of(who))
}

test "nobody looks before the first step, even if she starts beside a shelf" {
  // These are Ada on day 9 and Cora on day 12. Either would panic if she counted.
  (number, who) = each((9, 0), (12, 2))
  var game = day(number)
  start = game.shop.shoppers[who].cell else panic("she isn't in the shop")
  expect game.shop.shelf_beside(start) is not none
  expect on_shelves(game.shop.shelves_in_sight(start)) < game.shop.level.customers[who].needs
  expect game.scenes.map(scene => scene.event) == [:opened]

  game.play(:wait)
  expect not has_looked(game, who) and not game.shop.shoppers[who].is_worried
}

test "a shopper who comes in later does count on her first tile" {
  var game = day(9)
  expect game.shop.shoppers[0].cell == tile(1, 3)
  game.play(:wait)
  expect not has_looked(game, 2)
  game.play(:wait)
  expect game.shop.shoppers[2].cell == tile(1, 3) and has_looked(game, 2)
}

test "the day is lost as soon as someone leaves with nothing" {
  game = played_out([])
  expect (outcome(game.shop), game.shop.turn, game.stars()) == (:lost, 7, 0)
  expect has_left_empty_handed(game.shop, 1) and not has_left_empty_handed(game.shop, 0)
}

test "the day isn't won until the last shopper is out of the door" {
  var game = played([:stack(1, 0), :wait, :wait, :wait, :wait, :wait])
  expect outcome(game.shop) == :open and is_settled(game.shop)
  game.play(:wait)
  expect outcome(game.shop) == :won
}

test "the day isn't settled while a panic is still to come, however far off" {
  var game = day(4)
  for move in [Move.wait, :screen(0, tile(3, 3)), :stack(3, 0), :wait, :wait] { game.play(move) }
  expect game.shop.shoppers.all(shopper => shopper.has_sugar())

  // On turn 8, Bea will fill her basket at the last shelf, where Ada can see her.
  for _ in 0..3 {
    expect not is_settled(game.shop) and panics(game.shop) == 1
    var saved = copy game
    saved.play(:stack(0, 3))
    expect is_settled(saved.shop) and panics(saved.shop) == 1
    game.play(:wait)
  }

  expect is_settled(game.shop) and panics(game.shop) == 2
}

test "a spare move costs one star, and a needless panic two" {
  expect played_out([:stack(1, 0)]).stars() == 3
  expect played_out([:stack(0, 1), :stack(1, 0)]).stars() == 2
  expect played_out([:wait, :wait, :stack(1, 0)]).stars() == 1
}

expect played([:stack(0, 0)]) == played([])

test "undo takes back one turn, or all of the walk to the door" {
  var game = played([:stack(1, 0), :wait])
  game.undo()
  expect game == played([:stack(1, 0)])
  game.undo()
  game.undo()
  expect game == played([])

  game = played_out([:stack(1, 0)])
  game.undo()
  expect game == played([:stack(1, 0), :wait, :wait])
}

fn expect_to_agree(game: Game, model: Model) {
  shop = game.shop
  expect (shop.shelves, shop.screens) == (model.shelves, model.screens)
  expect (shop.shoppers, shop.turn) == (model.shoppers, model.turn)
  expect game.scenes[1..].filter(scene => scene.turn() == shop.turn).map(scene => scene.event)
    == model.events
  expect shop.legal_moves() == model.moves()
  expect (outcome(shop), is_settled(shop)) == (model.outcome(), model.is_settled())
}

test "a game agrees with a plain model of the rules, and undo retraces it" (seed: u32) {
  set_time_limit(120s)
  var rng = random.new(seed)
  own_shop = random_shop(seed, 1 + seed % 5, seed % 4, 1 + seed % 6)
  own_level = own_shop.level(Cost { panics: 0, moves: 1 })
  nervous_levels = [own_level, days[seed % 12]].map(level => with_nerves(level, seed))
  for level in days_and_variations(seed) + [own_level] + nervous_levels {
    var game = Game(Frozen.of(level)), model = Model(level)
    var decisions = List<Game>(), assured = List<Int>()
    expect_to_agree(game, model)
    while model.outcome() == :open {
      moves = model.moves()
      has_choice = not model.is_settled()
      if has_choice { decisions.push(game) }
      move = if has_choice and rng.below(2) == 0 { moves[rng.below(moves.size)] } else { :wait }
      game.play(move)
      model.play(move)
      expect_to_agree(game, model)
      expect (game.assured_stars() is not none) == model.is_settled()
      if game.assured_stars() is some(stars) { assured.push(stars) }
    }

    expect assured.all(stars => stars == game.stars())
    for earlier in decisions.reversed() {
      game.undo()
      expect game == earlier
    }
  }
}
