// A turn is told as a list of scenes. The board, the forecast and the replay are all drawn from
// those, so none of them has rules of its own.
import ./shop { Cause, Move, Shop }

pub type Event =
  | opened
  | moved(Move)
  | walked
  | reassured(who: Int)
  | panicked(who: Int, cause: Cause)
  | took(who: Int, bags: Int)

// `shop` is how things stood just after the event.
pub data Scene { event: Event, shop: Shop }

// The grocer's move opens a turn, though the shop doesn't count that until the shoppers step.
pub fn Scene.turn(self) -> Int {
  if @event is :moved(_) { @shop.turn + 1 } else { @shop.turn }
}

pub fn Scene.is_panic_of(self, who: Int) -> Bool { @event is :panicked(her, _) and her == who }

// If the scene is a panic, its cause is there in the scene, where the shopper can see it.
pub spec fn Scene.is_truthful(self) -> Bool {
  if @event is :panicked(who, cause) { @shop.shows(who, cause) } else { true }
}

// Everyone who has become worried has a scene that says why.
pub spec fn explains(scenes: [Scene], before: Shop, after: Shop) -> Bool {
  after.shoppers.size == before.shoppers.size and every who in 0..after.shoppers.size {
    before.shoppers[who].is_worried
      or not after.shoppers[who].is_worried
      or scenes.any(scene => scene.is_panic_of(who))
  }
}

// The grocer moves, everyone steps, and then the shoppers look and grab in the order they're
// listed.
pub fn play(edit shop: Shop, move: Move) -> List<Scene> {
  require shop.allows(move)
  claim every scene in result { scene.is_truthful() }
  claim explains(result, old shop, shop)

  var scenes = List<Scene>()
  shop.rearrange(move)
  if move != :wait { scenes.push(Scene { event: :moved(move), shop }) }
  shop.walk()
  scenes.push(Scene { event: :walked, shop })

  for who in 0..shop.shoppers.size {
    invariant every scene in scenes { scene.is_truthful() }
    invariant explains(scenes, old shop, shop)

    look(edit shop, who, edit scenes)
    grab(edit shop, who, edit scenes)
  }

  // Those who went first haven't yet seen what the others took.
  for who in 0..shop.shoppers.size {
    invariant every scene in scenes { scene.is_truthful() }
    invariant explains(scenes, old shop, shop)

    look(edit shop, who, edit scenes)
  }

  scenes
}

fn look(edit shop: Shop, who: Int, edit scenes: List<Scene>) {
  if shop.look(who) is some(cause) { scenes.push(Scene { event: :panicked(who, cause), shop }) }
}

fn grab(edit shop: Shop, who: Int, edit scenes: List<Scene>) {
  if shop.is_counting(who) and not shop.shoppers[who].is_worried {
    scenes.push(Scene { event: :reassured(who), shop })
  }

  bags = shop.grab(who)
  if bags > 0 { scenes.push(Scene { event: :took(who, bags), shop }) }
}
