// A button over each shelf and each stand, by which the grocer moves things, and one over each tile
// of a route, which shows the view from there.
import widgets/list_keys { Axis }
import ../play/hand
import ../play/playback
import ../play/watching
import ../rules/grid { Cell }
import ../rules/level { Level }
import ../rules/story { bags }
import ../session
import ./carrying
import ./layout { middle }
import ./tile_buttons { TileButton }

pub view Handles() {
  shop = playback.scene.shop

  for index, shelf in shop.shelves key shelf.cell {
    <Handle cell={shelf.cell} label="Shelf {index + 1}, {bags(shelf.bags)}"/>
  }
  for index, cell in shop.level.floor.stands key cell {
    <Handle
      cell={cell}
      label="Stand {index + 1}, {if shop.screens.has(cell) { "screen" } else { "empty" }}"
    />
  }
  <Aisles level={shop.level.value}/>
}

view Handle(cell: Cell, label: Str) {
  point = middle(cell)
  is_target = hand.move_to(cell) is not none
  is_liftable = hand.can_lift(cell)

  <rect
    class="handle"
    class.target={is_target}
    x={point.x - 49}
    y={point.y - 49}
    width="98"
    height="98"
    rx="12"
    role="button"
    tabindex="0"
    aria-label={label}
    aria-pressed={hand.held == cell}
    aria-disabled={not is_target and not is_liftable}
    on.pointerdown={if is_liftable { carrying.begin(cell, event) }}
    on.touchmove={if carrying.is_pressed { event.prevent_default() }}
    on.pointerenter={hand.aim_at(cell)}
    on.pointerleave={hand.aim_at(none)}
    on.focus={hand.aim_at(cell)}
    on.blur={hand.aim_at(none)}
    on.click={session.choose(cell)}
    on.keydown.enter.prevent={session.choose(cell)}
    on.keydown.space.prevent={session.choose(cell)}
  />
}

// The routes' tiles, a row at a time or a column at a time.
fn aisles(level: Level, axis: Axis) -> List<Cell> {
  cells =
    level.floor.cells().filter(cell => level.customers.any(customer => customer.route.has(cell)))
  if axis == :column { cells.sorted_by(cell => cell.x) } else { cells }
}

// An arrow goes on to the next row or column, so that it reaches routes that never meet.
fn aisle_after(key: Str, level: Level, from: Cell) -> Cell? {
  for axis in [Axis.row, :column] {
    move = list_keys.move_for(key, axis) else continue
    cells = aisles(level, axis)
    return cells[try list_keys.item_after(move, cells.find(from), cells.size, :wrap, _ => true)]
  }

  none
}

view Aisles(level: Level) {
  var tab_stop = aisles(level, :row)[0]

  for cell in aisles(level, :row) key cell {
    <TileButton
      cell={cell}
      is_tab_stop={cell == @tab_stop}
      id="aisle-{cell.x}-{cell.y}"
      class="aisle"
      aria-label="The view from row {cell.y + 1}, column {cell.x + 1}"
      aria-pressed={watching.watched == :tile(cell)}
      on.focus={@tab_stop = cell}
      on.click={session.watch(:tile(cell))}
      on.choose={session.watch(:tile(cell))}
      on.key={
        next = aisle_after(value.key, level, cell) else return
        value.prevent_default()
        Window.focus("aisle-{next.x}-{next.y}")
      }
    />
  }
}
