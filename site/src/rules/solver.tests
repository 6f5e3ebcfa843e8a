import random
import ./days { days }
import ./design { Design }
import ./game { Game }
import ./grid { Cell }
import ./level { Bags, Customer, Level, Shelf }
import ./model { Model }
import ./samples {
  hidden_stock, knottier_shop, level_of, random_shop, shop_of, tangled_shop, visit, with_nerves,
}
import ./shop { Shopper }

test "there's no way to win once the sugar has gone" {
  var game = Game(level_of(".2.../.....", [visit(1, 2, "RRRR", 0, 3), visit(1, 2, "RRRR", 2, 1)]))
  game.play(:wait)
  expect best_play(game.shop) is none
}

test "one move brings out the hidden stock" {
  moves = best_play(Shop(hidden_stock())) else panic("no way to win")
  expect moves.filter(move => move != :wait) == [:stack(1, 0)]
}

fn cheapest_of_every_game(game: Game) -> Cost? {
  match outcome(game.shop) {
    :won => game.cost()
    :lost => none
    :open => game.shop.legal_moves()
      .filter_map(move => {
        var next = copy game
        next.play(move)
        cheapest_of_every_game(next)
      })
      .min()
  }
}

test "the search agrees with trying every game" (left: Bags, right: Bags, ada: Bags, bea: Bags) {
  set_time_limit(120s)
  from_the_right = visit(5, 2, "L", 1, bea + 2)
  customers: List<Customer> = [visit(1, 2, "R", 0, ada + 2), from_the_right]
  var game = Game(level_of(".{left}o{right}./..S..", customers))
  cheapest = cheapest_of_every_game(game)
  moves = best_play(game.shop)
  expect (moves is none) == (cheapest is none)
  for move in moves else return { game.play(move) }
  expect outcome(game.shop) == :won and cheapest == game.cost()
}

// If it did, the search would skip one of them, and a par or a hint could be wrong.
test "the search never mistakes one position for another" {
  level = Frozen.of(days[each(0..days.size)])
  var rng = random.new(1), seen = Map<Text, Shop>()
  for _ in 0..200 {
    var shop = Shop(level)
    while outcome(shop) == :open {
      other = copy seen.get_or_insert(fingerprint(shop, :wait), shop)
      expect (other.turn, other.shelves) == (shop.turn, shop.shelves)
      expect other.screens.all(screen => shop.screens.has(screen))
      expect other.shoppers.map(it => (it.basket, it.is_worried))
        == shop.shoppers.map(it => (it.basket, it.is_worried))

      moves = shop.legal_moves()
      _ = turn.play(edit shop, moves[rng.below(moves.size)])
    }
  }
}

fn opening_of(design: Design) -> Shop {
  Shop(Frozen.of(design.level(Cost { panics: 0, moves: 0 })))
}

// Follows every position that the plain model can reach, a turn at a time.
fn cheapest_by_the_model(opening: Model) -> Cost? {
  var wins = List<Cost>()
  var positions: List<(Model, Int)> = [(opening, 0)]
  while not positions.is_empty() {
    var next = Map<(List<Shelf>, List<Cell>, List<Shopper>), (Model, Int)>()
    for (model, spent) in positions {
      for move in model.moves() {
        var later = copy model
        later.play(move)
        moves = if move == :wait { spent } else { spent + 1 }
        match later.outcome() {
          :won => wins.push(Cost { panics: later.shoppers.count(it => it.is_worried), moves })
          :lost => {}
          :open => {
            edit known =
              next.get_or_insert((later.shelves, later.screens, later.shoppers), (later, moves))
            known.1 = min(known.1, moves)
          }
        }
      }
    }

    positions = next.values()
  }

  wins.min()
}

fn small_level(seed: u32) -> Level {
  (shelves, stands, shoppers) = [(2, 2, 4), (3, 0, 3), (3, 2, 2), (2, 0, 7)][seed % 4]
  random_shop(seed, shelves, stands, shoppers, steps: 7).level(Cost { panics: 0, moves: 0 })
}

fn expect_the_models_cheapest_win(level: Level) {
  var game = Game(Frozen.of(level))
  cheapest = cheapest_by_the_model(Model(level))
  moves = best_play(game.shop)
  expect (moves is none) == (cheapest is none)
  for move in moves else return { game.play(move) }
  expect outcome(game.shop) == :won and cheapest == game.cost()
}

test "in a shop made at random, the search finds the cheapest win that the model has" (seed: u32) {
  set_time_limit(120s)
  expect_the_models_cheapest_win(small_level(seed))
}

test "the search finds the model's cheapest win when shoppers are nervous too" (seed: u32) {
  set_time_limit(120s)
  expect_the_models_cheapest_win(with_nerves(small_level(seed), seed))
}

test "the search gives up at its limit" {
  expect best_play(opening_of(knottier_shop()), limit: 1000) fails TooTangled {}
  expect solve(opening_of(tangled_shop())) == :too_tangled
}

test "a shopper who passes no shelf ends the search at once" {
  shop = shop_of("12342ooSS", [visit(1, 2, "RRRRRRRR", 0, 1), visit(1, 5, "RRRRRRRR", 6, 1)])
  expect best_play(opening_of(shop), limit: 1) is none
}

// A hint's search can only meet positions that can be reached from the opening.
test "no day has as many positions as the limit" {
  set_time_limit(120s)
  var search = Search {}
  opening = Shop(Frozen.of(days[each(0..days.size)]))
  search.add(Line { shop: opening, moves: [], cost: Cost { panics: 0, moves: 0 } })
  while search.lines.pop(is_more_promising) is some(line) {
    if outcome(line.shop) == :won { continue }
    for move in line.shop.legal_moves() { search.extend(line, move) }
  }

  expect search.tried.size < most_positions
}
