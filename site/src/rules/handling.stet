// The player points at tiles, and this file turns those into moves and back.
import ./grid { Cell }
import ./shop { Move, Shop }

// The tiles that a move goes from and to, or none for a wait.
pub fn ends(shop: Shop, move: Move) -> (Cell, Cell)? {
  match move {
    :wait => none
    :stack(from, to) => (shop.shelves[from].cell, shop.shelves[to].cell)
    :screen(which, to) => (shop.screens[which], to)
  }
}

pub fn move_between(shop: Shop, from: Cell, to: Cell) -> Move? {
  shop.legal_moves().first_where(move => ends(shop, move) == (from, to))
}

pub fn can_lift(shop: Shop, cell: Cell) -> Bool {
  shop.legal_moves().any(move => ends(shop, move) is some((from, _)) and from == cell)
}
