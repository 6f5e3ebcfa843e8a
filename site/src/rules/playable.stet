// The only way from a shop's design to a level that can be played.
import ./design { Design, Layout }
import ./game { Game, outcome }
import ./kept
import ./level { Cost, Level }
import ./problems { Problem }
import ./shop { Move, Shop }

pub type Playable { pub readonly design: Design, pub readonly level: Level }

pub fn problems_in(layout: Layout) -> List<Problem> {
  problems.problems(layout.floor(), layout.customers())
}

// Where the search for a par begins. No rule reads the title or the par.
pub fn opening_of(layout: Layout) -> Shop {
  Shop(Frozen.of(Design { title: "Untitled", layout }.level(Cost { panics: 0, moves: 0 })))
}

// The search is trusted to have found the cheapest win, but not that it is a win.
pub fn Playable.of(design: Design, best_play: [Move]) -> Playable? {
  if not problems_in(design.layout).is_empty() { return none }
  par = try cost_of_win(opening_of(design.layout).level, best_play)
  Playable { design, level: design.level(par) }
}

fn cost_of_win(level: Frozen<Level>, moves: [Move]) -> Cost? {
  game = try kept.replay(Game(level), moves)
  if outcome(game.shop) == :won { game.cost() } else { none }
}
