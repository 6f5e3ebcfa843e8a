// Points from a shopper to what she sees.
import ../rules/forecast { Forecast }
import ../rules/grid { Cell }
import ../rules/level { Shelf }
import ../rules/shop { Shop }
import ../rules/turn { Scene }
import ./layout { middle }

// A shopper's look at some tiles, from the tile `eye`.
pub data Glance { eye: Cell, targets: List<Cell>, is_alarming: Bool }

fn shelf_cells(shelves: [Shelf]) -> List<Cell> { shelves.map(shelf => shelf.cell) }

// Whether it goes from where she stands to every shelf that she can see, and to nothing else.
spec fn Glance.takes_in_the_shelves(self, shop: Shop, who: Int) -> Bool {
  in_sight = shop.shelves.filter(shelf => shop.has_clear_line(@eye, shelf.cell))
  shop.shoppers.get(who)?.cell == @eye and @targets == in_sight.map(shelf => shelf.cell)
}

// This is none for a scene in which nobody looks at anything.
pub fn glance_in(scene: Scene) -> Glance? {
  // Every scene of a game is truthful, so each of its looks has lines, to just what she saw.
  claim if scene.is_truthful() {
    match scene.event {
      :panicked(who, :hoard(owner)) => result is some(glance)
        and glance.is_alarming
        and scene.shop.shoppers[who].cell == glance.eye
        and glance.targets.size == 1
        and scene.shop.shoppers[owner].cell == glance.targets[0]
      :panicked(who, :few_bags(_)) => result is some(glance)
        and glance.is_alarming
        and glance.takes_in_the_shelves(scene.shop, who)
      :panicked(who, :bare_shelves(_)) => result is some(glance)
        and glance.is_alarming
        and scene.shop.shoppers[who].cell == glance.eye
        and glance.targets == scene.shop.bare_shelves_seen_near(glance.eye).map(shelf => shelf.cell)
      :reassured(who) => result is some(glance)
        and not glance.is_alarming
        and glance.takes_in_the_shelves(scene.shop, who)
      else => result is none
    }
  }

  // No line goes through a rack or a screen.
  claim if scene.is_truthful() and result is some(glance) {
    every target in glance.targets { scene.shop.has_clear_line(glance.eye, target) }
  }

  shop = scene.shop
  who = match scene.event {
    :reassured(who) | :panicked(who, _) => who
    else => return none
  }

  eye = try shop.shoppers[who].cell
  targets: List<Cell> = match scene.event {
    :panicked(_, :hoard(owner)) => [try shop.shoppers[owner].cell]
    :panicked(_, :few_bags(shelves) | :bare_shelves(shelves)) => shelf_cells(shelves)
    else => shelf_cells(shop.shelves_in_sight(eye))
  }

  Glance { eye, targets, is_alarming: scene.is_panic_of(who) }
}

pub view Sightlines(glance: Glance) {
  from = middle(glance.eye)

  <g class="glance" class.alarming={glance.is_alarming}>
    for target in glance.targets key target {
      to = middle(target)
      <line x1={from.x} y1={from.y} x2={to.x} y2={to.y}/>
      <circle cx={to.x} cy={to.y} r="7"/>
      <rect x={to.x - 49} y={to.y - 49} width="98" height="98" rx="14"/>
    }
    <g class="eye" transform="translate({from.x} {from.y})">
      <path d="M-20 0Q0 -23 20 0Q0 23 -20 0Z"/>
      <circle r="4"/>
    </g>
  </g>
}

// The looks that the next turn would bring, each from the tile where she'll be standing.
pub view Foresight(forecast: Forecast) {
  <g class="foresight">
    for scene in forecast.scenes key scene.event {
      if scene.event is :reassured(who) and forecast.will_panic(who) { continue }
      if glance_in(scene) is some(glance) { <Sightlines glance={glance}/> }
    }
  </g>
}

// What anyone would see who stood at `eye`.
pub view ViewFrom(shop: Shop, eye: Cell, is_alarming: Bool) {
  <BlindSpots shop={shop} eye={eye}/>
  <Sightlines
    glance={Glance { eye, targets: shelf_cells(shop.shelves_in_sight(eye)), is_alarming }}
  />
}

// Darkens the tiles that can't be seen from `eye`.
pub view BlindSpots(shop: Shop, eye: Cell) {
  <g class="blind-spots">
    for cell in shop.level.floor.cells() key cell {
      if shop.is_in_sight(eye, cell) { continue }
      point = middle(cell)
      <rect x={point.x - 50} y={point.y - 50} width="100" height="100"/>
    }
  </g>
}
