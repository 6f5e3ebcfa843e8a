// The lines on the floor that show where each shopper has still to go.
import ../play/watching
import ../rules/grid { Cell }
import ../rules/level { Floor }
import ../rules/shop { Shop }
import ../rules/stops { next_stop }
import ./lanes { Lane, lane_of, points_along }
import ./layout { Point, middle, toward_wall }
import ./scenery { At }
import ./tags

fn points_ahead(shop: Shop, who: Int) -> List<Point> {
  customer = shop.level.customers[who]
  cells = customer.route[max(shop.turn - customer.arrives, 0)..]
  lane = lane_of(who, shop.shoppers.size)
  points_along(cells, lane) + [end_of_lane(shop.level.floor, cells[cells.size - 1], lane)]
}

// A mat is wide enough for every lane, but not deep enough.
fn end_of_lane(floor: Floor, door: Cell, lane: Int) -> Point {
  (mat, depth) = (toward_wall(floor, door, 75), lane.clamp(-12, 12))
  if mat.y == middle(door).y { mat.plus(depth, lane) } else { mat.plus(lane, depth) }
}

pub view Routes(shop: Shop) {
  for who, customer in shop.level.customers key who {
    if customer.has_left_by(shop.turn) { continue }
    <Lane
      who={who}
      points={points_ahead(shop, who)}
      dot_radius={6}
      class="route"
      class.expected={shop.turn < customer.arrives}
      class.watched={watching.watched == :shopper(who)}
    />
  }
}

pub view Stops(shop: Shop) {
  stops = shop.everyone().filter_map(who => next_stop(shop, who))

  for tag in tags.place(shop, stops) key tag.stop.who {
    <At point={tag.point} class="stop who-{tag.stop.who}">
      <rect x="-24" y="-12" width="48" height="24" rx="12"/>
      <text y="6">"in {tag.stop.turns}"</text>
    </At>
  }
}
