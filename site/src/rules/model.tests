// The rules as README.md gives them, written slowly and plainly. It shares only its types with the
// code that it checks, and has to stay that way.
import ./game { Outcome }
import ./grid { Cell }
import ./level { Level, Shelf }
import ./shop { Cause, Move, Shopper }
import ./turn { Event }

pub data Model {
  level: Level,
  shelves: List<Shelf>,
  screens: List<Cell>,
  shoppers: List<Shopper>,
  turn: Int = 0,
  // What happened on the latest turn.
  events: List<Event> = [],
}

// Walks along the line in steps so small that one lands on every edge that it crosses.
pub fn is_touched_on_foot(tile: Cell, from: Cell, to: Cell) -> Bool {
  steps = 2 * max((to.x - from.x).abs(), 1) * max((to.y - from.y).abs(), 1)
  for step in 0..=steps {
    x = from.x * steps + (to.x - from.x) * step
    y = from.y * steps + (to.y - from.y) * step
    if 2 * max((x - tile.x * steps).abs(), (y - tile.y * steps).abs()) <= steps { return true }
  }

  false
}

pub fn Model.new(level: Level) -> Model {
  shoppers = level.customers.map(it => Shopper { cell: it.route.get(-it.arrives) })
  Model { level, shelves: level.floor.shelves, screens: level.floor.screens, shoppers }
}

pub fn Model.moves(self) -> List<Move> {
  var moves: List<Move> = [:wait]
  for from, source in @shelves {
    for to, target in @shelves {
      if from != to and source.bags > 0 and target.bags < 6 { moves.push(:stack(from, to)) }
    }
  }

  for which in 0..@screens.size {
    for stand in @level.floor.stands {
      if not @screens.has(stand) { moves.push(:screen(which, stand)) }
    }
  }

  moves
}

pub fn Model.play(edit self, move: Move) {
  @events = if move == :wait { [:walked] } else { [:moved(move), :walked] }
  match move {
    :wait => {}
    :screen(which, to) => @screens[which] = to
    :stack(from, to) => while @shelves[from].bags > 0 and @shelves[to].bags < 6 {
      @shelves[from].bags -= 1
      @shelves[to].bags += 1
    }
  }

  @turn += 1
  for who in 0..@shoppers.size {
    @shoppers[who].cell = @level.customers[who].route.get(@turn - @level.customers[who].arrives)
    if @has_left(who) {
      @shoppers[who].bought += replace(edit @shoppers[who].basket, 0)
    }
  }

  for who in 0..@shoppers.size {
    @look(who)
    @grab(who)
  }

  for who in 0..@shoppers.size { @look(who) }
}

fn Model.has_left(self, who: Int) -> Bool {
  @turn - @level.customers[who].arrives >= @level.customers[who].route.size
}

pub fn Model.sees(self, from: Cell, to: Cell) -> Bool {
  (@level.floor.racks + @screens).all(tile => not is_touched_on_foot(tile, from, to))
}

fn Model.shelf_by(self, who: Int) -> Int? {
  Cell { x, y } = try @shoppers[who].cell
  sides = [(x - 1, y), (x + 1, y), (x, y - 1), (x, y + 1)]
  @shelves.find_where(shelf => sides.has((shelf.cell.x, shelf.cell.y)))
}

fn Model.look(edit self, who: Int) {
  if @shoppers[who].is_worried { return }
  cause = @fright(who) else return
  @shoppers[who].is_worried = true
  @events.push(:panicked(who, cause))
}

fn Model.fright(self, who: Int) -> Cause? {
  eye = try @shoppers[who].cell
  for owner, other in @shoppers {
    if other.basket >= 2 and other.cell is some(cell) and @sees(eye, cell) { return :hoard(owner) }
  }

  if @shoppers[who].basket > 0 { return none }
  her = @level.customers[who]
  seen = @shelves.filter(shelf => @sees(eye, shelf.cell))
  if @shelf_by(who) is not none and seen.sum(shelf => shelf.bags) < her.needs {
    return :few_bags(seen)
  }

  var bare = List<Shelf>()
  for shelf in seen {
    (columns, rows) = (shelf.cell.x - eye.x, shelf.cell.y - eye.y)
    if shelf.bags == 0 and -2 <= columns <= 2 and -2 <= rows <= 2 { bare.push(shelf) }
  }

  if her.is_nervous and bare.size > 0 { :bare_shelves(bare) } else { none }
}

fn Model.grab(edit self, who: Int) {
  shelf = @shelf_by(who) else return
  Shopper { basket, is_worried, .. } = @shoppers[who]
  if not is_worried and basket == 0 { @events.push(:reassured(who)) }

  var taken = 0
  while @shelves[shelf].bags > 0 and basket + taken < if is_worried { 4 } else { 1 } {
    @shelves[shelf].bags -= 1
    taken += 1
  }

  @shoppers[who].basket += taken
  if taken > 0 { @events.push(:took(who, taken)) }
}

pub fn Model.outcome(self) -> Outcome {
  for who, shopper in @shoppers {
    if @has_left(who) and shopper.bought == 0 { return :lost }
  }

  if @shoppers.any(shopper => shopper.bought == 0) { :open } else { :won }
}

pub fn Model.is_settled(self) -> Bool {
  if @shoppers.any(shopper => shopper.basket + shopper.bought == 0) { return false }
  var later = copy self
  while later.outcome() == :open {
    later.play(:wait)
    if later.events.any(event => event is :panicked(_, _)) { return false }
  }

  true
}
