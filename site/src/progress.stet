// What the browser remembers between visits.
import json { Json }
import storage
import ./rules/days { days }
import ./rules/game { Game, is_settled }
import ./rules/kept
import ./rules/level { Level }
import ./rules/sitting { Sitting }

type Stars = Int where 0 <= it <= 3

pub data OpenShop { id: Int, is_editing: Bool }

// Stars and games are kept by name. A day's is its title, so that the days can be put in another
// order, and a shop's comes from its layout.
// `latest` is the day that was last open, and `shop` is the player's own that she opened since.
data Progress { stars: Map<Text, Stars> = Map(), latest: Text = "", shop: OpenShop? = none }
Progress is Json

live saved = storage.slot("plenty-of-sugar", Progress {})

pub fn stars_for(name: Str) -> Int { @saved.value.stars.get(name) else 0 }

pub fn latest_day() -> Int {
  days.find_where(day => day.title == @saved.value.latest) else 0
}

pub fn latest_shop() -> OpenShop? { @saved.value.shop }

pub fn record_visit(title: Str) {
  @saved.change(it => {
    it.latest = title
    it.shop = none
  })
}

pub fn record_shop(shop: OpenShop) { @saved.change(it => it.shop = shop) }

fn record_stars(name: Str, stars: Stars) {
  @saved.change(it => it.stars[name] = max(stars, it.stars.get(name) else 0))
}

// Each game has a key of its own, so that one that's damaged takes no star or other game with it.
fn key_for(name: Str) -> Text { "plenty-of-sugar/{name}" }

// What the browser wouldn't save is kept here until the page is left.
var unsaved = Map<Text, Text>()

pub fn resume(name: Str, level: Level) -> Sitting {
  key = key_for(name)
  text = if @unsaved.has(key) { @unsaved.get(key) } else { Storage.get(:local, key) }
  Sitting(Frozen.of(level), text)
}

pub fn keep_game(name: Str, game: Game) {
  (key, text) = (key_for(name), kept.text_of(game))

  // A settled game won't come back, and its stars may need the room.
  if Storage.set(:local, key, if is_settled(game.shop) { none } else { text }) {
    _ = @unsaved.swap_remove(key)
  } else {
    @unsaved[key] = text

    // The game that was saved before isn't the one that she left, so it mustn't come back.
    _ = Storage.set(:local, key, none)
  }

  // The player may not stay to watch the shoppers leave.
  if game.assured_stars() is some(stars) { record_stars(name, stars) }
}
