// The player's own shops, as the browser keeps them.
import storage
import ./rules/code { code_of, design_in }
import ./rules/design { Design }

// Each shop has a key of its own, so that one that's damaged takes no other with it.
const prefix = "plenty-of-sugar/shop/"

var saved = read_all()
live other_tabs = storage.watch(prefix, on.outside_change: @saved = read_all())

// What the browser wouldn't save is kept here until the page is left.
var unsaved = Map<Int, Design>()

// The oldest comes first.
pub live ids: List<Int> = Set.of(@saved.keys() + @unsaved.keys()).keys().sorted()

pub fn get(id: Int) -> Design? {
  if @unsaved.has(id) { @unsaved.get(id) } else { @saved.get(id) }
}

pub fn find(design: Design) -> Int? { @ids.first_where(id => get(id) == design) }

pub fn is_unsaved(id: Int) -> Bool { @unsaved.has(id) }

fn read_all() -> Map<Int, Design> {
  var found = Map<Int, Design>()
  for key in Storage.keys(:local) {
    id = key.strip_prefix(prefix)?.to_int() else continue
    found[id] = design_in(Storage.get(:local, key) else continue) else continue
  }

  found
}

// An id comes from the clock, so that another tab can't take a new shop for one that was deleted.
pub fn add(design: Design) -> Int {
  var id = Clock.now().ms()
  while @unsaved.has(id) or Storage.get(:local, "{prefix}{id}") is not none { id += 1 }
  keep(id, design)
  id
}

pub fn keep(id: Int, design: Design) {
  if Storage.set(:local, "{prefix}{id}", code_of(design)) {
    @saved[id] = design
    _ = @unsaved.swap_remove(id)
  } else {
    @unsaved[id] = design
  }
}

pub fn delete(id: Int) {
  _ = Storage.set(:local, "{prefix}{id}", none)
  _ = @saved.swap_remove(id)
  _ = @unsaved.swap_remove(id)
}
