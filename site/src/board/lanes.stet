// A shopper's route as a line on the floor, in play and in the editor.
import ../rules/grid { Cell }
import ./layout { Point, middle }

// Each shopper has her own lane, so that routes down one aisle run side by side. This is how far
// hers is from the middles of the tiles.
pub fn lane_of(who: Int, shoppers: Int) -> Int { (2 * who + 1 - shoppers) * 4 }

pub fn points_along(cells: [Cell], lane: Int) -> List<Point> {
  cells.map(cell => middle(cell).plus(lane, lane))
}

// The line ends in a dot. How thick it is, is left to the caller's stylesheet.
pub view Lane(who: Int, points: [Point], dot_radius: Int, children: view(), ...g) {
  end = points[points.size - 1]

  <g class="who-{who}" ...>
    <polyline points={points.map(point => "{point.x},{point.y}").join(" ")}/>
    <circle cx={end.x} cy={end.y} r={dot_radius}/>
    children()
  </g>
}
