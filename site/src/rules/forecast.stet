// What the next turn would bring, found by playing it on a copy of the shop.
import ./game { has_left_empty_handed }
import ./shop { Move, Shop }
import ./story { names }
import ./turn { Scene }

pub data Forecast { move: Move, scenes: List<Scene>, after: Shop }

pub fn Forecast.new(take shop: Shop, move: Move) -> Forecast {
  scenes = turn.play(edit shop, move)
  Forecast { move, scenes, after: shop }
}

pub fn Forecast.will_panic(self, who: Int) -> Bool { @scenes.any(scene => scene.is_panic_of(who)) }

// These run from worst to best.
table Fate     | words: Str {
  goes_without | "leave without sugar"
  panics       | "panic"
  finds_none   | "pass an empty shelf"
  grabs        | "grab more sugar"
  takes_one    | "take one bag"
}

fn Forecast.fate(self, who: Int) -> Fate? {
  if has_left_empty_handed(@after, who) { return :goes_without }
  if @will_panic(who) { return :panics }
  if @after.is_counting(who) { return :finds_none }
  if not @scenes.any(scene => scene.event is :took(her, _) and her == who) { return none }
  if @after.shoppers[who].is_hoarding() { :grabs } else { :takes_one }
}

pub fn Forecast.is_bad(self) -> Bool {
  @after.everyone().any(who => @fate(who) is some(:goes_without | :panics))
}

pub fn Forecast.summary(self) -> Text {
  var clauses = List<Text>()
  for fate in Fate.all {
    sharers = @after.everyone().filter(who => @fate(who) == fate)
    if not sharers.is_empty() { clauses.push("{names(@after, sharers)} will {fate.words}") }
  }

  condition = if @move == :wait { "If you wait" } else { "If you put it there" }
  if clauses.is_empty() { clauses.push("everyone will just walk on") }
  "{condition}, {clauses.join("; ")}."
}
