// The only way from a shop's design to a level that can be played.
import ./design { Design, Layout }
import ./game { Game, outcome }
import ./kept
import ./level { Cost, Level }
import ./problems { Problem, is_sound }
import ./shop { Move, Shop }

pub type Playable { pub readonly design: Design, pub readonly level: Level, best_play: List<Move> }
  claim @level == @design.level(@level.par)
  claim is_sound(@level.floor, @level.customers)
  // There's a play that wins it at just its par, so three stars can be earned.
  claim Game(Frozen.of(@level)).after_all(@best_play) is some(game)
    and outcome(game.shop) == :won
    and game.cost() == @level.par

pub fn problems_in(layout: Layout) -> List<Problem> {
  problems.problems(layout.floor(), layout.customers())
}

// Where the search for a par begins. No rule of play reads the title or the par.
pub fn opening_of(layout: Layout) -> Shop {
  Shop(Frozen.of(Design { title: "Untitled", layout }.level(Cost { panics: 0, moves: 0 })))
}

// The search is trusted to have found the cheapest win, but not that it is a win.
pub fn Playable.of(design: Design, best_play: [Move]) -> Playable? {
  claim if result is some(playable) { playable.design == design }

  if not problems_in(design.layout).is_empty() { return none }
  level = design.level(try cost_of_win(opening_of(design.layout).level, best_play))

  // It's played again on the very level that the player will get.
  if cost_of_win(Frozen.of(level), best_play) != level.par { return none }
  Playable { design, level, best_play }
}

fn cost_of_win(level: Frozen<Level>, moves: [Move]) -> Cost? {
  game = try kept.replay(Game(level), moves)
  if outcome(game.shop) == :won { game.cost() } else { none }
}
