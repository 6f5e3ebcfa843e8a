// The lines on the floor that show where each shopper has still to go.
import ../rules/grid { Cell }
import ../rules/shop { Shop }
import ./layout { Point, middle, toward_wall }
import ./scenery { At }

// The next shelf where a shopper will want sugar, and how many turns away that is.
data Stop { key who: Int, cell: Cell, turns: Int }

fn next_stop(shop: Shop, who: Int) -> Stop? {
  if shop.bags_wanted(who) == 0 { return none }
  customer = shop.level.customers[who]
  for step, cell in customer.route {
    turns = customer.arrives + step - shop.turn
    if turns > 0 and shop.shelf_beside(cell) is not none { return Stop { who, cell, turns } }
  }

  none
}

// Each shopper has her own lane, so that routes down one aisle run side by side.
fn points_ahead(shop: Shop, who: Int) -> List<Point> {
  customer = shop.level.customers[who]
  cells = customer.route[max(shop.turn - customer.arrives, 0)..]
  exit = toward_wall(shop.level.floor, cells[cells.size - 1], 75)
  lane = (2 * who + 1 - shop.shoppers.size) * 4
  (cells.map(middle) + [exit]).map(point => Point { x: point.x + lane, y: point.y + lane })
}

pub view Routes(shop: Shop) {
  for who, customer in shop.level.customers key who {
    if customer.has_left_by(shop.turn) { continue }
    points = points_ahead(shop, who)
    exit = points[points.size - 1]
    <g class="route who-{who}" class.expected={shop.turn < customer.arrives}>
      <polyline points={points.map(point => "{point.x},{point.y}").join(" ")}/>
      <circle cx={exit.x} cy={exit.y} r="6"/>
    </g>
  }
}

pub view Stops(shop: Shop) {
  stops = shop.everyone().filter_map(who => next_stop(shop, who))

  for stop in stops {
    // Tags that share a tile are piled up from its bottom edge, with the soonest lowest.
    sooner = stops.count(other => other.cell == stop.cell and other.turns < stop.turns)
    Point { x, y } = middle(stop.cell)
    <At point={Point { x: x + 22, y: y + 30 - 25 * sooner }} class="stop who-{stop.who}">
      <rect x="-25" y="-12" width="50" height="24" rx="12"/>
      <text y="6">"in {stop.turns}"</text>
    </At>
  }
}
