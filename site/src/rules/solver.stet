// Finds the cheapest way to win from any position, by Dijkstra's algorithm.
import ./game { outcome, panics }
import ./level { Cost }
import ./shop { Move, Shop, on_shelves }
import ./stops { next_stop }
import ./turn

// The limit is a count and not a time, so that every device gives the same answer. A link that one
// page has shared may not open in a page with a lower limit, or with a slower way to search.
pub const most_positions = 100_000

pub data TooTangled {}

// A way of playing, and where it has got to.
data Line { shop: Shop, moves: List<Move>, cost: Cost }

// `tried` has the lowest cost at which the shoppers have been let loose on each arrangement.
type Search { lines: Heap<Line> = Heap(), tried: Map<Text, Cost> = Map() }

// The move for each turn from here on, or none if the game can no longer be won.
pub fn best_play(shop: Shop, limit: Int = most_positions) -> List<Move>? {
  var search = Search {}
  search.add(Line { shop, moves: [], cost: Cost { panics: panics(shop), moves: 0 } })
  while search.lines.pop(is_more_promising) is some(line) {
    if outcome(line.shop) == :won { return line.moves }
    if search.tried.size >= limit { fail TooTangled {} }
    for move in line.shop.legal_moves() { search.extend(line, move) }
  }

  none
}

fn Search.extend(edit self, line: Line, move: Move) {
  var cost = line.cost
  if move != :wait { cost.moves += 1 }
  key = fingerprint(line.shop, move)
  if @tried.get(key) is some(lowest) and lowest <= cost { return }
  @tried[key] = cost

  var shop = copy line.shop
  _ = turn.play(edit shop, move)
  cost.panics = panics(shop)
  @add(Line { shop, moves: line.moves + [move], cost })
}

fn Search.add(edit self, take line: Line) {
  if not is_hopeless(line.shop) { @lines.push(line, is_more_promising) }
}

// Each shopper who has no sugar needs a bag to be left, and a shelf still to come.
fn is_hopeless(shop: Shop) -> Bool {
  unserved = shop.everyone().filter(who => not shop.shoppers[who].has_sugar())
  on_shelves(shop.shelves) < unserved.size or unserved.any(who => next_stop(shop, who) is none)
}

fn is_more_promising(a: Line, b: Line) -> Bool {
  if a.cost == b.cost { a.moves.size > b.moves.size } else { a.cost < b.cost }
}

// A short text that's the same for two moves just when they leave the same shop.
fn fingerprint(take shop: Shop, move: Move) -> Text {
  // allow(slow-guard): The check only loops over a few stands.
  shop.rearrange(move)
  var key = "{shop.turn}:"
  for shelf in shop.shelves { key.add("{shelf.bags}") }
  for stand in shop.level.floor.stands {
    key.add(if shop.screens.has(stand) { "S" } else { "o" })
  }

  for shopper in shop.shoppers {
    key.add(if shopper.is_worried { "!{shopper.basket}" } else { "{shopper.basket}" })
  }

  key
}

// What a search came to, as a value that can be kept or sent.
pub type Answer = solved(List<Move>) | unwinnable | too_tangled

pub fn solve(shop: Shop) -> Answer {
  moves = best_play(shop) catch TooTangled(_) { return :too_tangled }
  :solved(moves else return :unwinnable)
}
