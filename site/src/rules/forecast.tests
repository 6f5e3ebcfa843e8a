import ./game { Game }
import ./samples { level_of, visit }

fn summaries(top_row: Str, needs: Int) -> List<Text> {
  var game =
    Game(level_of("{top_row}/.....", [visit(1, 2, "RRRR", 0, needs), visit(1, 2, "RRRR", 1, 1)]))
  var found = List<Text>()
  for _ in 0..6 {
    found.push(Forecast(game.shop, :wait).summary().replace("If you wait, ", ""))
    game.play(:wait)
  }

  found
}

expect summaries(".2.1.", 9) == [
  "Ada and Bea will panic.",
  "Bea will pass an empty shelf.",
  "Ada will grab more sugar.",
  "Bea will pass an empty shelf.",
  "everyone will just walk on.",
  "Bea will leave without sugar.",
]

expect summaries(".01..", 1)[1] == "Bea will panic; Ada will take one bag."

test "a forecast is bad just when someone will panic or go without" {
  var game = Game(level_of(".2.1./.....", [visit(1, 2, "RRRR", 0, 9), visit(1, 2, "RRRR", 1, 1)]))
  for is_bad in [true, false, false, false, false, true] {
    expect Forecast(game.shop, :wait).is_bad() == is_bad
    game.play(:wait)
  }
}
