// Bags on their way from a shelf to a basket, or to another shelf.
import ../rules/grid { Cell }
import ../rules/turn { Scene }
import ./figures { Bag }
import ./layout { middle }
import ./scenery { At }

fn path_of_bags(scene: Scene) -> (Cell, Cell)? {
  shop = scene.shop
  match scene.event {
    :moved(:stack(from, to)) => (shop.shelves[from].cell, shop.shelves[to].cell)
    :took(who, _) => {
      cell = try shop.shoppers[who].cell
      (shop.shelves[try shop.shelf_beside(cell)].cell, cell)
    }
    else => none
  }
}

pub view Flight(scene: Scene) {
  (source, target) = path_of_bags(scene) else return
  (from, to) = (middle(source), middle(target))
  count = if scene.event is :took(_, bags) { bags } else { 1 }

  <At point={to}>
    for bag in 0..count {
      <g
        class="flying"
        style.translate="{from.x - to.x}px {from.y - to.y}px"
        style.animation-delay="{bag * 45}ms"
      >
        <Bag/>
      </g>
    }
  </At>
}
