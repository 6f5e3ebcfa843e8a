// A set of tiles as buttons, in play and in the editor. Tab stops at just one of a set, and the
// arrow keys go to the rest.
import ../rules/grid { Cell }
import ./layout { middle }

// `on.choose` hears Enter and Space. `on.key` hears any key without Alt, Ctrl or Meta, and the
// caller moves the focus, since each set has its own way from tile to tile.
pub view TileButton(cell: Cell, is_tab_stop: Bool, on.choose, on.key: KeyEvent, ...rect) {
  point = middle(cell)

  <rect
    x={point.x - 50}
    y={point.y - 50}
    width="100"
    height="100"
    role="button"
    tabindex={if is_tab_stop { 0 } else { -1 }}
    on.keydown.enter.prevent={on.choose()}
    on.keydown.space.prevent={on.choose()}
    on.keydown={if not (event.alt or event.ctrl or event.meta) { on.key(event) }}
    ...
  />
}
