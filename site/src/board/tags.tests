import ../rules/days { days }
import ../rules/playable { opening_of }
import ../rules/samples { long_queue, random_shop }
import ../rules/stops { next_stop }
import ./layout { cell_at }

// No play changes where the shoppers walk. It only changes which of them still want sugar, so this
// tries every board that there can be.
test "on every turn of every day, any of the tags have room, and no tag or bubble meets another" {
  set_time_limit(120s)
  var shop = Shop(Frozen.of(days[each(0..days.size)]))
  while shop.level.customers.any(her => not her.has_left_by(shop.turn)) {
    for stops in subsets(shop.everyone().filter_map(who => next_stop(shop, who))) {
      tags = place(shop, stops)
      expect tags.map(tag => tag.stop) == stops
      expect tags.all(tag => cell_at(tag.point) == tag.stop.cell)
      marks = tags.map(tag => pill.at(tag.point)) + parts_on_show(shop, [thought])
      expect marks.all(mark => marks.count(other => other.overlap(mark) > 0) == 1)
    }

    shop.walk()
  }
}

fn subsets(stops: [Stop]) -> List<List<Stop>> {
  var all: List<List<Stop>> = [[]]
  for stop in stops { all += all.map(others => others + [stop]) }
  all
}

fn expect_only_the_latest_to_be_left_out(take shop: Shop) {
  while shop.level.customers.any(her => not her.has_left_by(shop.turn)) {
    stops = shop.everyone().filter_map(who => next_stop(shop, who))
    tags = place(shop, stops)
    for stop in stops {
      if tags.any(tag => tag.stop == stop) { continue }
      expect tags.all(tag => tag.stop.cell != stop.cell or tag.stop.turns < stop.turns)
    }

    expect tags.all(tag => cell_at(tag.point) == tag.stop.cell)
    marks = tags.map(tag => pill.at(tag.point)) + parts_on_show(shop, [thought])
    expect marks.all(mark => marks.count(other => other.overlap(mark) > 0) == 1)
    shop.walk()
  }
}

test "when seven will stop at one tile, the soonest have their tags there" {
  shop = opening_of(long_queue().layout)
  stops = shop.everyone().filter_map(who => next_stop(shop, who))
  expect place(shop, stops).map(tag => tag.stop.turns) == [7, 8, 9, 10, 11]
  expect_only_the_latest_to_be_left_out(shop)
}

test "in any shop, only a tile's latest tags are left out, and no mark meets another" (seed: u32) {
  set_time_limit(120s)
  expect_only_the_latest_to_be_left_out(opening_of(random_shop(seed, 1 + seed % 5, 0, 6).layout))
}
