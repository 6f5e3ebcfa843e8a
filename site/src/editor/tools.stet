// The strip under the editor's board, which has the things to put on it.
import icons { Icon }
import widgets/tooltips { Tooltips }
import ../board/figures { DisplayScreen, SugarShelf }
import ../board/scenery { Rack, Stand, Till }
import ../rules/design { Tile, names }
import ./editing

pub view Tools() {
  <div class="tools panel">
    <div class="palette" role="radiogroup" aria-label="What to put on a tile">
      for tile in Tile.all {
        <label>
          <input
            type="radio"
            name="tile"
            aria-label={tile.label}
            data-tip={tile.label}
            checked={editing.tool == :tile(tile)}
            on.change={editing.take_up(:tile(tile))}
          />
          <svg viewBox="-58 -60 116 116" aria-hidden="true"><Picture tile={tile}/></svg>
        </label>
      }
    </div>
    match editing.tool {
      :tile(tile) => <p role="status"><b>"{tile.label}."</b>" Choose the tiles to put it on."</p>
      :route(who) => <RouteTools who={who}/>
    }
    <button class="ghost" disabled={not editing.can_undo} on.click={editing.undo()}>
      <Icon name={icons.undo_2}/>"Undo"
    </button>
    <Tooltips/>
  </div>
}

view RouteTools(who: Int) {
  is_begun = editing.customers.get(who)?.route.is_empty() == false

  <p role="status">
    <b>"{names[who]}’s route."</b>
    if is_begun { " Choose or drag to where she goes next." } else { " Choose her first tile." }
  </p>
  <button class="ghost" disabled={not is_begun} on.click={editing.step_back()}>"Step back"</button>
  <button class="ghost" disabled={not is_begun} on.click={editing.make(:clear_route(who))}>
    "Clear route"
  </button>
}

view Picture(tile: Tile) {
  match tile {
    :floor => {}
    :rack => <Rack variety={0}/>
    :stand => <Stand/>
    :screen => <DisplayScreen/>
    :till => <Till/>
    else => <SugarShelf bags={tile.symbol - '0'}/>
  }
}
