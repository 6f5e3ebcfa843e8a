// A family tree of the panic, in which each shopper is under the one whose basket she saw.
import extra/tree_view { Item, Tree }
import ../board/board
import ../keys
import ../play/current
import ../play/playback
import ../rules/spread { Panic, panics_in }
import ../rules/story
import ../session

fn branches(panics: [Panic], source: Int?) -> List<Item> {
  panics.filter(it => it.source() == source).map(it => {
    shop = current.game.scenes[it.scene].shop
    Item {
      id: "{it.scene}",
      label: "{story.name(shop, it.who)}, on turn {shop.turn}",
      detail: "saw {story.sight(shop, it.who, it.cause)}",
      children: branches(panics, it.who),
    }
  })
}

fn show_panic(scene: Int) {
  session.review(scene)
  board.bring_into_view()
}

pub view Trace() {
  // During play, a panic isn't listed until the board has shown it.
  latest = if playback.is_replaying { playback.last_scene } else { playback.shown }
  panics = panics_in(current.game.scenes[..latest + 1])

  if panics.is_empty() { return }

  <section class="trace panel">
    <h3>"How the panic spread"</h3>
    <p class="muted">"Choose a line to see what she saw."</p>
    <Tree
      items={branches(panics, none)}
      label="Panics"
      open={panics.map(it => "{it.scene}")}
      selects_branches={true}
      on.select={if value.to_int() is some(scene) { show_panic(scene) }}
      on.keydown={keys.press(event)}
    >
      view text(row) {
        // This isn't the tree's `selected`, which would scroll a replay away from the board.
        is_on_show = playback.is_replaying and row.id == "{playback.shown}"
        <span class="entry" aria-current={is_on_show}>
          <b>{row.label}</b>" "<small>{row.detail}</small>
        </span>
      }
    </Tree>
  </section>
}
