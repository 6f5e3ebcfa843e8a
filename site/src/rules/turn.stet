// A turn is told as a list of scenes. The board, the forecast and the replay are all drawn from
// those, so none of them has rules of its own.
import ./shop { Cause, Move, Shop }

pub type Event =
  | opened
  | moved(Move)
  | walked
  | reassured(who: Int)
  | panicked(who: Int, cause: Cause)
  | took(who: Int, bags: Int)

// `shop` is how things stood just after the event.
pub data Scene { event: Event, shop: Shop }

// The grocer's move opens a turn, though the shop doesn't count that until the shoppers step.
pub fn Scene.turn(self) -> Int {
  if @event is :moved(_) { @shop.turn + 1 } else { @shop.turn }
}

pub fn Scene.is_panic_of(self, who: Int) -> Bool {
  claim result == any cause: Cause { @event == :panicked(who, cause) }

  @event is :panicked(her, _) and her == who
}

// The scene's shop bears out its event. A panic's cause is there, where the shopper can see it, and
// a shopper who's reassured can see no such thing. One who takes bags takes all that she should.
pub spec fn Scene.is_truthful(self) -> Bool {
  match @event {
    :panicked(who, cause) => @shop.shows(who, cause) and @shop.shoppers[who].is_worried
    :reassured(who) => @shop.has_reason_to_count(who)
      and not @shop.shoppers[who].is_worried
      and @shop.shows_nothing_alarming(who)
    :took(who, _) => not @shop.has_more_for(who)
    else => true
  }
}

// Whether the scene has everything standing where this turn's move and step left it.
spec fn Scene.is_set_in(self, shop: Shop) -> Bool {
  @shop.level == shop.level
    and @shop.screens == shop.screens
    and (@event is :moved(_) or (@shop.turn == shop.turn and @shop.has_everyone_on_her_route()))
}

// Whether these are true scenes of the turn that `shop` is in, and end with how it stands now.
pub spec fn tells_of(scenes: [Scene], shop: Shop) -> Bool {
  opaque
  scenes.size > 0
    and scenes[scenes.size - 1].shop == shop
    and every scene in scenes { scene.is_truthful() and scene.is_set_in(shop) }
}

// Whether she has left nothing that she wanted on the shelf beside her. The exception is a shopper
// who had her one bag, and was frightened after her chance to take more.
spec fn has_had_her_grab(who: Int, before: Shop, after: Shop) -> Bool {
  not after.has_more_for(who)
    or (after.shoppers[who].is_worried
      and not before.shoppers[who].is_worried
      and after.shoppers[who].basket + after.shoppers[who].bought == 1)
}

// Whoever was worried still is, and the others are worried just if a scene says why. Nobody panics
// twice.
pub spec fn explains(scenes: [Scene], before: Shop, after: Shop) -> Bool {
  opaque
  after.shoppers.size == before.shoppers.size and every who in 0..after.shoppers.size {
    (was_worried, is_worried) = (before.shoppers[who].is_worried, after.shoppers[who].is_worried)
    is_worried == (was_worried or scenes.any(scene => scene.is_panic_of(who)))
      and scenes.count(scene => scene.is_panic_of(who))
        == if is_worried and not was_worried { 1 } else { 0 }
  }
}

// The grocer moves, everyone steps, and then the shoppers look and grab in the order they're
// listed.
pub fn play(edit shop: Shop, move: Move) -> List<Scene> {
  require shop.allows(move)
  claim tells_of(result, shop)
  claim explains(result, old shop, shop)
  claim shop.turn == old shop.turn + 1 and shop.level == old shop.level
  claim shop.has_everyone_on_her_route()
  claim result[0].shop.is_left_by(move, old shop)

  // Everyone has had her look, and her chance to take sugar.
  claim shop.has_nothing_overlooked()
  claim every who in 0..shop.shoppers.size { has_had_her_grab(who, old shop, shop) }

  var scenes = List<Scene>()
  shop.rearrange(move)
  if move != :wait { scenes.push(Scene { event: :moved(move), shop }) }
  shop.walk()
  scenes.push(Scene { event: :walked, shop })
  prove every who in 0..shop.shoppers.size { scenes.count(scene => scene.is_panic_of(who)) == 0 }

  for who in 0..shop.shoppers.size {
    invariant explains(scenes, old shop, shop)
    invariant every earlier in 0..who { not shop.has_more_for(earlier) }

    look(edit shop, who, edit scenes)
    prove explains(scenes, old shop, shop)
    grab(edit shop, who, edit scenes)
  }

  // Those who went first haven't yet seen what the others took.
  for who in 0..shop.shoppers.size {
    // No bags move in this round, so a shopper who has had her second look needs no third.
    invariant every earlier in 0..who {
      shop.shoppers[earlier].is_worried or shop.shows_nothing_alarming(earlier)
    }

    look(edit shop, who, edit scenes)
  }

  scenes
}

fn look(edit shop: Shop, who: Int, edit scenes: List<Scene>) {
  proved require tells_of(scenes, shop) and shop.has_everyone_on_her_route()
  claim tells_of(scenes, shop) and shop.has_everyone_on_her_route()
  claim every start: Shop {
    if explains(old scenes, start, old shop) { explains(scenes, start, shop) }
  }

  if shop.look(who) is some(cause) { scenes.push(Scene { event: :panicked(who, cause), shop }) }
}

fn grab(edit shop: Shop, who: Int, edit scenes: List<Scene>) {
  // Nobody takes sugar before she has looked.
  proved require shop.shoppers[who].is_worried or shop.shows_nothing_alarming(who)
  proved require tells_of(scenes, shop) and shop.has_everyone_on_her_route()
  claim tells_of(scenes, shop) and shop.has_everyone_on_her_route()
  claim every start: Shop {
    if explains(old scenes, start, old shop) { explains(scenes, start, shop) }
  }

  if shop.is_counting(who) and not shop.shoppers[who].is_worried {
    scenes.push(Scene { event: :reassured(who), shop })
  }

  bags = shop.grab(who)
  if bags > 0 { scenes.push(Scene { event: :took(who, bags), shop }) }
}
