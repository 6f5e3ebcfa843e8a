// Traces a panic from shopper to shopper.
import ./shop { Cause }
import ./turn { Scene }

// `scene` is the position of the scene in which it happened.
pub data Panic { scene: Int, who: Int, cause: Cause }

pub fn panics_in(scenes: [Scene]) -> List<Panic> {
  // Every panic is listed, once, with the cause that its scene gives.
  claim every panic in result {
    scenes[panic.scene].event == :panicked(panic.who, panic.cause)
  }

  claim every index, scene in scenes {
    if scene.event is :panicked(_, _) {
      any panic in result { panic.scene == index }
    }
  }

  claim every later in 1..result.size { result[later - 1].scene < result[later].scene }

  var panics = List<Panic>()
  for index, scene in scenes {
    invariant every panic in panics {
      0 <= panic.scene < index and scenes[panic.scene].event == :panicked(panic.who, panic.cause)
    }

    if scene.event is :panicked(who, cause) { panics.push(Panic { scene: index, who, cause }) }
  }

  panics
}

// Who she caught it from, or none if it began with her.
pub fn Panic.source(self) -> Int? {
  claim every owner: Int { (result == owner) == (@cause == :hoard(owner)) }

  if @cause is :hoard(owner) { owner } else { none }
}
