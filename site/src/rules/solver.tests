import random
import ./game { Game }
import ./helpers { hidden_stock, level_of, walker }
import ./level { Bags, Customer, route }
import ./levels { levels }

test "there's no way to win once the sugar has gone" {
  var game = Game(level_of(".2...\n.....", [walker("Ada", 0, 3), walker("Bea", 2, 1)]))
  game.play(:wait)
  expect best_play(game.shop) is none
}

test "one move brings out the hidden stock" {
  moves = best_play(Shop(hidden_stock())) else panic("no way to win")
  expect moves.filter(move => move != :wait) == [:stack(1, 0)]
}

fn cheapest_of_every_game(game: Game) -> Cost? {
  match outcome(game.shop) {
    :won => game.cost()
    :lost => none
    :open => game.shop.legal_moves()
      .filter_map(move => {
        var next = copy game
        next.play(move)
        cheapest_of_every_game(next)
      })
      .min()
  }
}

test "the search agrees with trying every game" (left: Bags, right: Bags, ada: Bags, bea: Bags) {
  set_time_limit(120s)
  from_the_right = Customer { name: "Bea", route: route(4, 1, "L"), arrives: 1, enough: bea + 2 }
  customers: List<Customer> = [walker("Ada", 0, ada + 2, steps: "R"), from_the_right]
  var game = Game(level_of(".{left}o{right}.\n..S..", customers))
  cheapest = cheapest_of_every_game(game)
  moves = best_play(game.shop)
  expect (moves is none) == (cheapest is none)
  for move in moves else return { game.play(move) }
  expect outcome(game.shop) == :won and cheapest == game.cost()
}

// If it did, the search would skip one of them, and a par or a hint could be wrong.
test "the search never mistakes one position for another" {
  level = Frozen.of(levels[each(0..levels.size)])
  var rng = random.new(1), seen = Map<Text, Shop>()
  for _ in 0..200 {
    var shop = Shop(level)
    while outcome(shop) == :open {
      other = copy seen.get_or_insert(fingerprint(shop, :wait), shop)
      expect (other.turn, other.shelves) == (shop.turn, shop.shelves)
      expect other.screens.all(screen => shop.screens.has(screen))
      expect other.shoppers.map(it => (it.basket, it.is_worried))
        == shop.shoppers.map(it => (it.basket, it.is_worried))

      moves = shop.legal_moves()
      _ = turn.play(edit shop, moves[rng.below(moves.size)])
    }
  }
}
