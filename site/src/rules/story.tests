import ./days { days }
import ./game { Game }
import ./samples { level_of, visit }
import ./shop { Move }

fn captions(day: Int, moves: [Move]) -> List<Text> {
  var game = Game(Frozen.of(days[day - 1]))
  for move in moves { game.play(move) }
  game.scenes.filter(scene => scene.event != :walked).map(caption)
}

expect captions(3, [:stack(2, 0), :wait]) == [
  "The shop opens, with 10 bags in stock.",
  "You move a stack.",
  "Ada sees 8 bags, which is plenty.",
  "Ada takes one bag.",
  "Bea sees 7 of the 8 bags she hoped for, and panics!",
  "Bea snatches 2 bags.",
  "Cora sees 2 bags in Bea’s basket, and panics!",
  "Ada sees 2 bags in Bea’s basket, and panics!",
]

expect captions(4, [:wait, :screen(0, samples.tile(3, 3)), :stack(3, 0), :wait, :wait])[1..] == [
  "You move a screen.",
  "Ada sees 8 bags, which is plenty.",
  "Ada takes one bag.",
  "You move a stack.",
  "Bea sees 1 of the 7 bags she hoped for, and panics!",
  "Bea snatches 1 bag.",
  "Cora sees 6 bags, which is plenty.",
  "Cora takes one bag.",
]

test "a shop of your own may have one shopper, who needs one bag" {
  shop = Shop(level_of(".0", [visit(1, 2, "R", 0, 1)]))
  expect sight(shop, 0, :few_bags(shop.shelves)) == "0 of the 1 bag she hoped for"
  expect shoppers(1) == "1 shopper"
}
