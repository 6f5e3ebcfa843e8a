// Traces a panic from shopper to shopper.
import ./shop { Cause }
import ./turn { Scene }

// `scene` is the position of the scene in which it happened.
pub data Panic { scene: Int, who: Int, cause: Cause }

pub fn panics_in(scenes: [Scene]) -> List<Panic> {
  var panics = List<Panic>()
  for index, scene in scenes {
    if scene.event is :panicked(who, cause) { panics.push(Panic { scene: index, who, cause }) }
  }

  panics
}

// Who she caught it from, or none if it began with her.
pub fn Panic.source(self) -> Int? {
  if @cause is :hoard(owner) { owner } else { none }
}
