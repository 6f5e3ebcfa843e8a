// Finds room for the tags that say when each shopper will reach her next shelf.
import ../rules/shop { Shop }
import ../rules/stops { Stop }
import ./layout { Point, is_next_in, middle, place_of }

pub data Tag { stop: Stop, point: Point }

data Area { left: Int, top: Int, width: Int, height: Int }

// These are measured from the middles of what figures.stet and routes.stet draw.
const pill = Area { left: -24, top: -12, width: 48, height: 24 }
const shelf = Area { left: -46, top: -44, width: 92, height: 88 }
const ticket = Area { left: 25, top: -56, width: 28, height: 28 }
const head = Area { left: -28, top: -48, width: 56, height: 42 }
const basket = Area { left: -46, top: -9, width: 40, height: 52 }
const thought = Area { left: 9, top: -62, width: 55, height: 45 }
const coat = Area { left: -24, top: -7, width: 48, height: 50 }

// A tile's corners come first, which leaves its middle for the lines. The rest are for when someone
// is standing there.
const spots: List<(Int, Int)> = [
  (-24, 31), (24, 31), (-24, -31), (24, -31), (48, 31), (48, 6), (28, 35), (28, 10),
]

fn Area.at(self, point: Point, percent: Int = 100) -> Area {
  Area {
    left: point.x + @left * percent / 100,
    top: point.y + @top * percent / 100,
    width: @width * percent / 100,
    height: @height * percent / 100,
  }
}

fn Area.overlap(self, other: Area) -> Int {
  across = min(@left + @width, other.left + other.width) - max(@left, other.left)
  down = min(@top + @height, other.top + other.height) - max(@top, other.top)
  if across > 0 and down > 0 { across * down } else { 0 }
}

// Where these parts of every shopper are. One who's waiting in a doorway is drawn smaller.
fn parts_on_show(shop: Shop, parts: [Area]) -> List<Area> {
  shop.everyone().flat_map(who => {
    is_inside = shop.shoppers[who].cell is not none
    if not is_inside and not is_next_in(shop, who) { return [] }
    percent = if is_inside { 100 } else { 60 }
    parts.map(part => part.at(place_of(shop, who), percent: percent))
  })
}

// The soonest tag has the first choice. In a crowd, one may have to cover some of a coat, and one
// that has no room at all is left to the list of shoppers.
pub fn place(shop: Shop, stops: [Stop]) -> List<Tag> {
  coats = parts_on_show(shop, [coat])
  var taken = parts_on_show(shop, [head, basket, thought])
    + shop.shelves.flat_map(it => [shelf, ticket].map(part => part.at(middle(it.cell))))
  var tags = List<Tag>()
  for stop in stops.sorted_by(stop => stop.turns) {
    point = spots
        .map(((x, y)) => middle(stop.cell).plus(x, y))
        .filter(spot => taken.all(area => area.overlap(pill.at(spot)) == 0))
        .min_by(spot => coats.sum(area => area.overlap(pill.at(spot))))
      else continue
    taken.push(pill.at(point))
    tags.push(Tag { stop, point })
  }

  tags.sorted_by(tag => tag.stop.who)
}
