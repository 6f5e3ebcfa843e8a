// A shop at one instant, and the few things that can happen to it. No other file can change a Shop.
import ./grid { Cell }
import ./level { Level, Shelf, shelf_capacity }

// A stack goes between two shelves, and those and the screens are named by their positions in the
// Shop's lists.
pub type Move = wait | stack(from: Int, to: Int) | screen(which: Int, to: Cell)

pub type Shop {
  pub readonly level: Frozen<Level>,
  pub readonly shelves: List<Shelf>,
  pub readonly screens: List<Cell>,
}
  claim @shelves.sum(shelf => shelf.bags) == @level.floor.stock()

pub fn Shop.new(level: Frozen<Level>) -> Shop {
  Shop { level, shelves: level.floor.shelves, screens: level.floor.screens }
}

pub fn Shop.allows(self, move: Move) -> Bool {
  match move {
    :wait => true
    :stack(from, to) => from != to
      and @shelves.get(from) is some(source)
      and @shelves.get(to) is some(target)
      and source.bags > 0
      and target.bags < shelf_capacity
    :screen(which, to) =>
      0 <= which < @screens.size and @level.floor.stands.has(to) and not @screens.has(to)
  }
}

// Makes the grocer's move. If a stack is too big for its new shelf, the rest of it stays behind.
pub fn Shop.rearrange(edit self, move: Move) {
  require @allows(move)

  match move {
    :wait => {}
    :stack(from, to) => {
      bags = min(@shelves[from].bags, shelf_capacity - @shelves[to].bags)
      @shelves[from].bags -= bags
      @shelves[to].bags += bags
    }
    :screen(which, to) => @screens[which] = to
  }
}
