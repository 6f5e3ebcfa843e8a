// What a day or a shop shows of itself in a list.
import icons { Icon }
import ../rules/level { Customer, Floor }

pub view Stars(earned: Int) {
  <span class="stars" role="img" aria-label="{earned} of 3 stars">
    for star in 0..3 {
      <Icon name={icons.star} class="star" class.earned={star < earned}/>
    }
  </span>
}

// A thumbnail of the shop, in which a tile is one unit wide.
pub view Plan(floor: Floor, customers: [Customer]) {
  <svg class="plan" viewBox="0 0 {floor.width} {floor.height}" aria-hidden="true">
    for cell in floor.racks key cell {
      <rect class="rack" x={cell.x} y={cell.y} width="1" height="1"/>
    }
    for cell in floor.screens key cell {
      <rect class="poster" x={cell.x} y={cell.y} width="1" height="1"/>
    }
    for shelf in floor.shelves key shelf.cell {
      <rect class="sugar" x={shelf.cell.x} y={shelf.cell.y} width="1" height="1"/>
    }
    for who, customer in customers key who {
      <polyline
        class="who-{who}"
        points={customer.route.map(cell => "{cell.x}.5,{cell.y}.5").join(" ")}
      />
    }
  </svg>
}
