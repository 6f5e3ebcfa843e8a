// Whether the shop in the editor can be played, and if not, why.
import ../rules/story
import ../searching
import ./editing

pub view Par() {
  // An edit stops the search for the shop as it was.
  task find_par {
    restart on editing.design.layout

    await searching.check(copy editing.design.layout)
  }

  if editing.playable is some(playable) {
    {story.cost(playable.level.par)}
  } else if not editing.problems.is_empty() {
    <span class="muted">
      "Mend {editing.problems.size.with_noun("problem", "problems")} first."
    </span>
  } else {
    match searching.answer_for(editing.design.layout) {
      some(:unwinnable) => <span class="danger">"Nobody can win this shop."</span>
      some(:too_tangled) => <span class="danger">"This shop is too tangled to check."</span>
      else => <span class="muted">"Working it out…"</span>
    }
  }
}

pub view Problems() {
  if editing.problems.is_empty() { return }

  <section class="problems panel">
    <h3>"Problems"</h3>
    <ul>
      for index, problem in editing.problems key index { <li>{problem.sentence()}</li> }
    </ul>
  </section>
}
