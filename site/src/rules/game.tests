import ./helpers { hidden_stock }

fn played(moves: [Move]) -> Game {
  var game = Game(hidden_stock())
  for move in moves { game.play(move) }
  game
}

fn played_out(moves: [Move]) -> Game { played(moves + List.filled(20, Move.wait)) }

test "the day is lost as soon as someone leaves with nothing" {
  game = played_out([])
  expect (outcome(game.shop), game.shop.turn, game.stars()) == (:lost, 7, 0)
  expect has_left_empty_handed(game.shop, 1) and not has_left_empty_handed(game.shop, 0)
}

test "the day isn't won until the last shopper is out of the door" {
  var game = played([:stack(1, 0), :wait, :wait, :wait, :wait, :wait])
  expect outcome(game.shop) == :open and is_settled(game.shop)
  game.play(:wait)
  expect outcome(game.shop) == :won
}

test "a spare move costs one star, and a needless panic two" {
  expect played_out([:stack(1, 0)]).stars() == 3
  expect played_out([:stack(0, 1), :stack(1, 0)]).stars() == 2
  expect played_out([:wait, :wait, :stack(1, 0)]).stars() == 1
}

expect played([:stack(0, 0)]) == played([])

test "undo takes back one turn, or all of the walk to the door" {
  var game = played([:stack(1, 0), :wait])
  game.undo()
  expect game == played([:stack(1, 0)])
  game.undo()
  game.undo()
  expect game == played([])

  game = played_out([:stack(1, 0)])
  game.undo()
  expect game == played([:stack(1, 0), :wait, :wait])
}
