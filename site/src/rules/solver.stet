// Finds the cheapest way to win from any position, by Dijkstra's algorithm.
import ./game { outcome, panics }
import ./level { Cost }
import ./shop { Move, Shop }
import ./turn

// A way of playing, and where it has got to.
data Line { shop: Shop, moves: List<Move>, cost: Cost }

// `tried` has the lowest cost at which the shoppers have been let loose on each arrangement.
type Search { lines: Heap<Line> = Heap(), tried: Map<Text, Cost> = Map() }

// The move for each turn from here on, or none if the day can no longer be won.
pub fn best_play(shop: Shop) -> List<Move>? {
  var search = Search {}
  search.add(Line { shop, moves: [], cost: Cost { panics: panics(shop), moves: 0 } })
  while search.lines.pop(is_more_promising) is some(line) {
    if outcome(line.shop) == :won { return line.moves }
    for move in line.shop.legal_moves() { search.extend(line, move) }
  }

  none
}

fn Search.extend(edit self, line: Line, move: Move) {
  var cost = line.cost
  if move != :wait { cost.moves += 1 }
  key = fingerprint(line.shop, move)
  if @tried.get(key) is some(lowest) and lowest <= cost { return }
  @tried[key] = cost

  var shop = copy line.shop
  _ = turn.play(edit shop, move)
  cost.panics = panics(shop)
  @add(Line { shop, moves: line.moves + [move], cost })
}

fn Search.add(edit self, take line: Line) {
  unserved = line.shop.shoppers.count(shopper => not shopper.has_sugar())
  if outcome(line.shop) == :lost or shop.on_shelves(line.shop.shelves) < unserved { return }
  @lines.push(line, is_more_promising)
}

fn is_more_promising(a: Line, b: Line) -> Bool {
  if a.cost == b.cost { a.moves.size > b.moves.size } else { a.cost < b.cost }
}

// A short text that's the same for two moves just when they leave the same shop.
fn fingerprint(take shop: Shop, move: Move) -> Text {
  // allow(slow-guard): The check only loops over a few stands.
  shop.rearrange(move)
  var key = "{shop.turn}:"
  for shelf in shop.shelves { key.add("{shelf.bags}") }
  for stand in shop.level.floor.stands {
    key.add(if shop.screens.has(stand) { "S" } else { "o" })
  }

  for shopper in shop.shoppers {
    key.add(if shopper.is_worried { "!{shopper.basket}" } else { "{shopper.basket}" })
  }

  key
}
