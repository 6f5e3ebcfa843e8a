// The things that move. Each is drawn around the origin, to fit one tile.
import ../rules/grid { Cell }
import ../rules/level { Shelf, shelf_capacity }
import ../rules/shop { Shopper }
import ./layout { middle }
import ./scenery { At }

pub view Bag(x: Int = 0, y: Int = 0) {
  <g class="bag" transform="translate({x} {y})">
    <path class="paper" d="M-8 -15H8L8 -11L11 -6V12Q11 14 9 14H-9Q-11 14 -11 12V-6L-8 -11Z"/>
    <path class="fold" d="M-7 -10H7"/>
    <ellipse class="bag-label" cy="3" rx="7" ry="5"/>
  </g>
}

pub view SugarShelf(bags: Int) {
  <Shelving bags={bags}/><Count bags={bags}/>
}

view Shelving(bags: Int) {
  <rect class="shade" x="-44" y="34" width="88" height="14" rx="6"/>
  <rect class="shelf-back" x="-44" y="-42" width="88" height="84" rx="7"/>
  <path class="plank" d="M-43 -2H43M-43 36H43"/>
  for slot in 0..shelf_capacity {
    (x, y) = (slot % 3 * 26 - 26, 18 - slot / 3 * 38)
    if slot < bags {
      <Bag x={x} y={y}/>
    } else {
      <rect class="gap" x={x - 9} y={y - 10} width="18" height="22" rx="3"/>
    }
  }
}

// A screen is placed by its style, so that a board's stylesheet can have it slide.
pub view Stock(shelves: [Shelf], screens: [Cell]) {
  for shelf in shelves key shelf.cell {
    <At point={middle(shelf.cell)} class="shelf"><Shelving bags={shelf.bags}/></At>
  }
  for which, cell in screens key which {
    point = middle(cell)
    <g class="screen" style.translate="{point.x}px {point.y}px"><DisplayScreen/></g>
  }
}

// A board draws these apart from its shelves, and after every outline and line.
pub view Counts(shelves: [Shelf]) {
  <g class="counts" aria-hidden="true">
    for shelf in shelves key shelf.cell {
      <At point={middle(shelf.cell)}><Count bags={shelf.bags}/></At>
    }
  </g>
}

view Count(bags: Int) {
  <circle class="ticket" cx="39" cy="-42" r="14"/>
  <text class="stack-size" x="39" y="-35">"{bags}"</text>
}

pub view DisplayScreen() {
  <ellipse class="shade" cy="42" rx="42" ry="8"/>
  <path class="legs" d="M-28 20V42M28 20V42"/>
  <rect class="poster" x="-45" y="-50" width="90" height="80" rx="6"/>
  <text class="slogan" y="-21">"TEA"</text>
  <path class="cup" d="M17 -6C32 -8 30 10 13 8M-19 -11H17Q17 16 -1 16Q-19 16 -19 -11ZM-25 19H23"/>
}

// Her colors come from the class `who-N`, on an element around her.
pub view Lady(who: Int, shopper: Shopper) {
  <ellipse class="shade" cy="40" rx="26" ry="7"/>
  <g class.trembling={shopper.is_worried}>
    <path class="legs" d="M-8 28V39M8 28V39"/>
    <path class="coat" d="M-12 -6H12Q20 8 23 31Q0 36 -23 31Q-20 8 -12 -6Z"/>
    <g transform="translate(0 -19)"><Face who={who} shopper={shopper}/></g>
    <g transform="translate(-26 25)"><Basket bags={shopper.basket + shopper.bought}/></g>
  </g>
}

pub view Face(who: Int, shopper: Shopper) {
  <path class="hair" d="M-17 -8A9 9 0 0 0 -19 11H19A9 9 0 0 0 17 -8Z"/>
  <circle class="skin" r="17"/>
  <Hat style={who % 3}/>
  if shopper.is_worried {
    for x in [-7, 7] {
      <circle class="wide-eye" cx={x} r="5"/>
      <circle class="ink" cx={x} r="2"/>
    }
    <ellipse class="ink" cy="10" rx="3.5" ry="4.5"/>
  } else if shopper.has_sugar() {
    <path class="feature" d="M-10 2Q-7 -3 -4 2M4 2Q7 -3 10 2M-6 8Q0 14 6 8"/>
  } else {
    for x in [-6, 6] { <circle class="ink" cx={x} cy="1" r="2.2"/> }
    <path class="feature" d="M-4 9Q0 11 4 9"/>
  }
}

view Hat(style: Int) {
  match style {
    0 => <path class="coat" d="M-24 -6Q-22 -12 -16 -12Q-15 -26 0 -26Q15 -26 16 -12Q22 -12 24 -6Z"/>
    1 => <path class="coat" d="M-17 -6Q-27 -14 -12 -21L0 -24V-28H4V-24Q27 -22 17 -9Z"/>
    else => <path class="coat" d="M-17 -7L-14 -23Q0 -27 14 -23L17 -7Q0 -11 -17 -7Z"/>
  }
  <circle class="flower" cx="-9" cy="-15" r="3"/>
}

view Basket(bags: Int) {
  <path class="handle" d="M-14 0Q0 -28 14 0"/>
  <g class="basket" transform="scale(0.8)">
    for slot in reverse 0..bags {
      <Bag x={if bags == 1 { 0 } else { slot % 2 * 20 - 10 }} y={-8 - slot / 2 * 18}/>
    }
  </g>
  <path class="wicker" d="M-19 0H19L15 17H-15ZM-17 8H17M-6 0V17M6 0V17"/>
}

// How many bags she needs to see, or that she has panicked.
pub view Thought(needs: Int, shopper: Shopper) {
  if shopper.is_worried {
    <g transform="translate(32 -40)">
      <path
        class="burst"
        d="M0 -21L6 -13L16 -15L14 -5L22 1L13 6L14 17L4 14L-2 22L-7 13L-17 14L-14 4L-22 -2L-13 -7L-14 -17L-5 -14Z"
      />
      <text class="exclamation" y="8">"!"</text>
    </g>
  } else if not shopper.has_sugar() {
    <g transform="translate(36 -44)">
      <circle class="bubble" cx="-12" cy="22" r="4"/>
      <rect class="bubble" x="-23" y="-16" width="50" height="32" rx="16"/>
      <text class="need" class.two-digits={needs > 9} x="-7" y="8">"{needs}"</text>
      <g transform="translate(12 0) scale(0.65)"><Bag/></g>
    </g>
  }
}
