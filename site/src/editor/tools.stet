// The strip under the editor's board, which has the things to put on it.
import icons { Icon }
import ../board/figures { DisplayScreen, SugarShelf }
import ../board/scenery { Rack, Stand, Till }
import ../rules/design { Tile }
import ./editing

pub view Tools() {
  <div class="tools">
    <div class="palette" role="radiogroup" aria-label="What to put on a tile">
      for tile in Tile.all {
        <label title={tile.label}>
          <input
            type="radio"
            name="tile"
            aria-label={tile.label}
            checked={editing.tool == :tile(tile)}
            on.change={editing.take_up(:tile(tile))}
          />
          <svg viewBox="-58 -60 116 116" aria-hidden="true"><Picture tile={tile}/></svg>
        </label>
      }
    </div>
    match editing.tool {
      :tile(tile) => <p role="status"><b>"{tile.label}."</b>" Choose the tiles to put it on."</p>
    }
    <button class="ghost" disabled={not editing.can_undo} on.click={editing.undo()}>
      <Icon name={icons.undo_2}/>"Undo"
    </button>
  </div>
}

view Picture(tile: Tile) {
  match tile {
    :floor => {}
    :rack => <Rack variety={0}/>
    :stand => <Stand/>
    :screen => <DisplayScreen/>
    :till => <Till/>
    else => <SugarShelf bags={tile.symbol - '0'}/>
  }
}
