// Searches on another core, so that the page goes on answering.
import worker
import ./rules/shop { Shop }
import ./rules/solver { Answer }

// If the worker can't be fetched, as when the network has gone, a pause is better than no answer.
pub fn solve(take shop: Shop) -> Answer {
  await worker.run(() => solver.solve(shop)) else solver.solve(shop)
}
