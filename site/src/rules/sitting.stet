// The game of a day or a shop, from when the player opens that until she leaves it.
import ./game { Game, is_settled }
import ./kept
import ./level { Level }
import ./shop { Move }

// `abandoned` is the game that was just restarted, for as long as Undo can bring it back.
pub type Sitting { opening: Game, pub readonly game: Game, abandoned: Game? = none }
  claim @opening == Game(@game.shop.level)
    and @opening.shop.level == @game.shop.level
    and @opening.moves.is_empty()
  // A game is just what its moves make of the opening, so they're all that has to be kept.
  claim @opening.after_all(@game.moves) == @game
  claim if @abandoned is some(game) {
    @game == @opening
      and game.shop.level == @game.shop.level
      and @opening.after_all(game.moves) == game
  }

// `text` is what was kept of this level's game, if anything.
pub fn Sitting.new(level: Frozen<Level>, text: Str?) -> Sitting {
  claim result.game.shop.level == level and result.abandoned is none

  // The game that comes back is exactly the one that was left, unless that was settled.
  claim every left: Sitting {
    if left.game.shop.level == level and text is some(saved) and kept.is_text_of(saved, left.game) {
      result.game == if is_settled(left.game.shop) { Game(level) } else { left.game }
    }
  }

  // No game comes back in part.
  claim result.game == Game(level)
    or (text is some(saved) and kept.has_moves_of(saved, result.game))

  opening = Game(level)
  if text is some(saved)
      and kept.game_in(saved, opening) is some(game)
      and not is_settled(game.shop) {
    return Sitting { opening, game }
  }

  Sitting { opening, game: opening }
}

pub fn Sitting.play(edit self, move: Move) {
  claim if (old @game).after(move) is some(next) {
    @game == next and @abandoned is none
  } else {
    self == old self
  }

  @game = (copy @game).after(move) else return
  @abandoned = none
}

pub fn Sitting.can_restart(self) -> Bool { not @game.moves.is_empty() }

pub fn Sitting.restart(edit self) {
  claim if old @game.shop.turn == 0 {
    self == old self
  } else {
    @game == @opening and @abandoned == old @game
  }

  if not @can_restart() { return }
  @abandoned = replace(edit @game, @opening)
}

pub fn Sitting.can_undo(self) -> Bool { @can_restart() or @abandoned is not none }

pub fn Sitting.undo(edit self) {
  claim @abandoned is none
  claim if old @abandoned is some(game) { @game == game }

  if @abandoned.take() is some(game) { @game = game } else { @game.undo() }
}
