import random
import ./game { outcome }
import ./samples { days_and_variations, hidden_stock }

test "a game comes back as it was, after every turn" (seed: u32) {
  set_time_limit(120s)
  var rng = random.new(seed)
  levels = days_and_variations(seed)
  opening = Game(Frozen.of(levels[rng.below(levels.size)]))
  var game = copy opening
  while outcome(game.shop) == :open {
    moves = game.shop.legal_moves()
    game.play(moves[rng.below(moves.size)])
    expect game_in(text_of(game), opening) == game
  }
}

test "a move after the day is over drops the game, however many there are" {
  waits = each(7, 8, 100_000)
  text = json.encode(KeptGame { moves: List.filled(waits, Move.wait) })
  expect (game_in(text, Game(hidden_stock())) is none) == (waits > 7)
}
