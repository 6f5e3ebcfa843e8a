import ../rules/levels { levels }
import ../rules/stops { next_stop }
import ./layout { cell_at }

// No play changes where the shoppers walk. It only changes which of them still want sugar, so this
// tries every board that there can be.
test "on every turn of every day, any of the tags have room, and no tag or bubble meets another" {
  set_time_limit(120s)
  var shop = Shop(Frozen.of(levels[each(0..levels.size)]))
  while shop.level.customers.any(her => not her.has_left_by(shop.turn)) {
    for stops in subsets(shop.everyone().filter_map(who => next_stop(shop, who))) {
      tags = place(shop, stops)
      expect tags.map(tag => tag.stop) == stops
      expect tags.all(tag => cell_at(tag.point) == tag.stop.cell)
      marks = tags.map(tag => pill.at(tag.point)) + parts_on_show(shop, [thought])
      expect marks.all(mark => marks.count(other => other.overlap(mark) > 0) == 1)
    }

    shop.walk()
  }
}

fn subsets(stops: [Stop]) -> List<List<Stop>> {
  var all: List<List<Stop>> = [[]]
  for stop in stops { all += all.map(others => others + [stop]) }
  all
}
