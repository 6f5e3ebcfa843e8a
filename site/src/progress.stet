// What the browser remembers between visits.
import json { Json }
import storage
import ./rules/levels { levels }

type Stars = Int where 0 <= it <= 3

// Levels are saved by their titles, so that they can be put in another order.
data Progress { stars: Map<Text, Stars> = Map(), latest: Text = "" }
Progress is Json

live saved = storage.slot("plenty-of-sugar", Progress {})

pub fn stars_for(title: Str) -> Int { @saved.value.stars.get(title) else 0 }

pub fn latest_level() -> Int {
  levels.find_where(level => level.title == @saved.value.latest) else 0
}

pub fn record_visit(title: Str) { @saved.change(it => it.latest = title) }

pub fn record_stars(title: Str, stars: Stars) {
  @saved.change(it => it.stars[title] = max(stars, it.stars.get(title) else 0))
}
