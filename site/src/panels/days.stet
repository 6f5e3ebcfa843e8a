// The dialog for choosing a level.
import icons { Icon }
import widgets/dialog { Dialog }
import ../progress
import ../rules/level { Level }
import ../rules/levels { levels }
import ../session

pub view Days(on.close) {
  <Dialog class="days" aria-label="Choose a day" on.close={on.close()}>
    <header>
      <h2>"Choose a day"</h2>
      <button class="ghost icon" aria-label="Close" on.click={on.close()}>
        <Icon name={icons.x}/>
      </button>
    </header>
    <ol>
      for index, level in levels key index {
        <li>
          <button
            class="plain day"
            aria-current={index == session.level_index}
            on.click={
              session.open_level(index)
              on.close()
            }
          >
            <Plan level={level}/>
            <b>"{index + 1}. {level.title}"</b>
            <Stars earned={progress.stars_for(level.title)}/>
          </button>
        </li>
      }
    </ol>
  </Dialog>
}

pub view Stars(earned: Int) {
  <span class="stars" role="img" aria-label="{earned} of 3 stars">
    for star in 0..3 {
      <Icon name={icons.star} class="star" class.earned={star < earned}/>
    }
  </span>
}

// A thumbnail of the shop, in which a tile is one unit wide.
view Plan(level: Level) {
  floor = level.floor

  <svg class="plan" viewBox="0 0 {floor.width} {floor.height}" aria-hidden="true">
    for cell in floor.racks key cell {
      <rect class="rack" x={cell.x} y={cell.y} width="1" height="1"/>
    }
    for cell in floor.screens key cell {
      <rect class="poster" x={cell.x} y={cell.y} width="1" height="1"/>
    }
    for shelf in floor.shelves key shelf.cell {
      <rect class="sugar" x={shelf.cell.x} y={shelf.cell.y} width="1" height="1"/>
    }
    for who, customer in level.customers key who {
      <polyline
        class="who-{who}"
        points={customer.route.map(cell => "{cell.x}.5,{cell.y}.5").join(" ")}
      />
    }
  </svg>
}
