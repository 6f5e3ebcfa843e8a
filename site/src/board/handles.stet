// A button over each shelf and each stand, by which the grocer moves things.
import ../rules/grid { Cell }
import ../rules/handling { can_lift }
import ../rules/story { bags }
import ../session
import ./carrying
import ./layout { middle }

pub view Handles() {
  shop = session.game.shop

  for cell in Set.of(shop.level.customers.flat_map(customer => customer.route)) key cell {
    point = middle(cell)
    <rect
      class="aisle"
      x={point.x - 50}
      y={point.y - 50}
      width="100"
      height="100"
      role="presentation"
      on.click={session.watch(:tile(cell))}
    />
  }
  for index, shelf in shop.shelves key shelf.cell {
    <Handle cell={shelf.cell} label="Shelf {index + 1}, {bags(shelf.bags)}"/>
  }
  for index, cell in shop.level.floor.stands key cell {
    <Handle
      cell={cell}
      label="Stand {index + 1}, {if shop.screens.has(cell) { "screen" } else { "empty" }}"
    />
  }
}

view Handle(cell: Cell, label: Str) {
  point = middle(cell)
  is_target = session.move_to(cell) is not none
  is_liftable = session.can_move and can_lift(session.game.shop, cell)

  <rect
    class="handle"
    class.target={is_target}
    x={point.x - 49}
    y={point.y - 49}
    width="98"
    height="98"
    rx="12"
    role="button"
    tabindex="0"
    aria-label={label}
    aria-pressed={session.held == cell}
    aria-disabled={not is_target and not is_liftable}
    on.pointerdown={if is_liftable { carrying.begin(cell, event) }}
    on.touchmove={if carrying.is_pressed { event.prevent_default() }}
    on.pointerenter={session.aim_at(cell)}
    on.pointerleave={session.aim_at(none)}
    on.focus={session.aim_at(cell)}
    on.blur={session.aim_at(none)}
    on.click={session.choose(cell)}
    on.keydown.enter.prevent={session.choose(cell)}
    on.keydown.space.prevent={session.choose(cell)}
  />
}
