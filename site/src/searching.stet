// Searches on another core, so that the page goes on answering.
import worker
import ./rules/design { Design, Layout }
import ./rules/playable { Playable, opening_of, problems_in }
import ./rules/shop { Shop }
import ./rules/solver { Answer }

// If the worker can't be fetched, as when the network has gone, a pause is better than no answer.
pub fn solve(take shop: Shop) -> Answer {
  await worker.run(() => solver.solve(shop)) else solver.solve(shop)
}

// An answer is looked up by its question, so one can't be shown for another version of a shop.
var answers = Map<Layout, Answer>()

pub fn answer_for(layout: Layout) -> Answer? { @answers.get(layout) }

// This ends with the layout's answer known, unless it has a problem.
pub fn check(take layout: Layout) {
  if @answers.has(layout) or not problems_in(layout).is_empty() { return }
  answer = await solve(opening_of(layout))
  @answers[layout] = answer
}

// This is none unless the shop has been checked, and can be played.
pub fn playable(design: Design) -> Playable? {
  :solved(moves) = try answer_for(design.layout) else return none
  Playable.of(design, moves) else panic("the search's play doesn't win")
}
