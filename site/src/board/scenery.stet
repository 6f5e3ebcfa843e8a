// The parts of the shop that never move.
import ../rules/grid { Cell }
import ../rules/level { Customer, Floor }
import ../rules/problems { has_room_for_door }
import ./layout { Point, frame, middle, tile, toward_wall }

pub view At(point: Point, children: view(), ...g) {
  <g transform="translate({point.x} {point.y})" ...>children()</g>
}

// A route that's still being drawn may end anywhere.
fn doors_for(floor: Floor, customers: [Customer]) -> Set<Cell> {
  ends = customers.filter_map(it => it.route.first()) + customers.filter_map(it => it.route.last())
  Set.of(ends.filter(cell => has_room_for_door(floor, cell)))
}

pub view Scenery(floor: Floor, customers: [Customer]) {
  outer = frame(floor)
  doors = doors_for(floor, customers)

  <g aria-hidden="true">
    <rect
      class="wall"
      x={outer.left}
      y={outer.top}
      width={outer.width}
      height={outer.height}
      rx="22"
    />
    <rect class="skirting" x="-50" y="-50" width={floor.width * tile} height={floor.height * tile}/>
    for cell in floor.cells() key cell {
      <At point={middle(cell)}>
        <rect class="tile-{(cell.x + cell.y) % 2}" x="-50" y="-50" width="100" height="100"/>
      </At>
    }
    for cell in doors key cell { <Door floor={floor} cell={cell}/> }
    for cell in floor.stands key cell { <At point={middle(cell)}><Stand/></At> }
    for cell in floor.racks key cell {
      <At point={middle(cell)}><Rack variety={cell.x * 5 + cell.y * 7}/></At>
    }
    if floor.till is some(cell) { <At point={middle(cell)}><Till/></At> }
  </g>
}

view Door(floor: Floor, cell: Cell) {
  point = toward_wall(floor, cell, 75)

  <At point={point}>
    <g transform="rotate({if point.y == middle(cell).y { 90 } else { 0 }})">
      <rect class="tile-0" x="-44" y="-25" width="88" height="50"/>
      <rect class="mat" x="-35" y="-17" width="70" height="34" rx="4"/>
    </g>
  </At>
}

pub view Stand() {
  <circle class="stand" r="22"/>
  <circle class="socket" r="8"/>
}

// `variety` picks the goods, so that neighboring racks don't look alike.
pub view Rack(variety: Int) {
  <rect class="shade" x="-49" y="40" width="98" height="16" rx="4"/>
  <rect class="rack" x="-50" y="-54" width="100" height="103" rx="3"/>
  for row in 0..3 {
    <g transform="translate(0 {row * 31 - 20})">
      <rect class="rack-back" x="-44" y="-26" width="88" height="26"/>
      for column in 0..4 {
        <g
          class="goods-{(variety + row * 3 + column / 2) % 4}"
          transform="translate({column * 21 - 31} 0)"
        >
          <Goods kind={(variety + row) % 3}/>
        </g>
      }
    </g>
  }
}

// A tin, a bottle or a box.
view Goods(kind: Int) {
  match kind {
    0 => <rect x="-8" y="-15" width="16" height="15" rx="3"/>
    1 => <path d="M-6 0V-12L-2 -17V-23H2V-17L6 -12V0Z"/>
    else => <rect x="-7" y="-21" width="14" height="21"/>
  }
  <rect class="goods-label" x="-5" y="-10" width="10" height="5"/>
}

pub view Till() {
  <rect class="shade" x="-44" y="34" width="88" height="14" rx="5"/>
  <rect class="rack" x="-44" y="6" width="88" height="36" rx="4"/>
  <rect class="brass" x="-16" y="-44" width="32" height="20" rx="4"/>
  <path class="brass" d="M-30 14L-23 -26H23L30 14Z"/>
  <rect class="tile-0" x="-11" y="-39" width="22" height="9"/>
  <path class="till-keys" d="M-15 -16H16M-15 -6H16M-20 4H21"/>
}
