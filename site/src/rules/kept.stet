// A game is kept as just its moves, and comes back by playing them again. So whatever a browser
// hands back, the game has only what the rules could have put there.
import json { Json }
import ./game { Game }
import ./shop { Move }

data KeptGame { moves: List<Move> }
KeptGame is Json { is_saved = true }

pub spec fn is_text_of(text: Str, game: Game) -> Bool {
  json.spells(text, KeptGame { moves: game.moves })
}

// This allows for text that was spaced or ordered another way, as by hand.
pub spec fn has_moves_of(text: Str, game: Game) -> Bool {
  json.means(text, KeptGame { moves: game.moves })
}

pub fn text_of(game: Game) -> Text {
  claim is_text_of(result, game)

  json.encode(KeptGame { moves: game.moves })
}

// This is none unless the text is all of a game that the rules allow.
pub fn game_in(text: Str, opening: Game) -> Game? {
  require opening.moves.is_empty()
  claim if result is some(game) {
    has_moves_of(text, game)
      and opening.after_all(game.moves) == game
      and game.shop.level == opening.shop.level
  }

  claim every game: Game {
    if is_text_of(text, game) { result == opening.after_all(game.moves) }
  }

  replay(opening, (try json.try_decode<KeptGame>(text)).moves)
}

pub fn replay(opening: Game, moves: [Move]) -> Game? {
  claim result == opening.after_all(moves)
  claim if result is some(game) {
    game.moves == opening.moves + moves and game.shop.level == opening.shop.level
  }

  var game = copy opening
  for at, move in moves {
    invariant opening.after_all(moves[..at]) == game

    proof stays_refused(opening, moves, at + 1)
    game = try game.after(move)
  }

  game
}

proof fn stays_refused(opening: Game, moves: [Move], count: Int) {
  require 0 <= count <= moves.size
  claim if opening.after_all(moves[..count]) is none { opening.after_all(moves) is none }

  if count < moves.size { stays_refused(opening, moves[..moves.size - 1], count) }
}
