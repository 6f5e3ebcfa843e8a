// The strip under the board, which says what's going on and has the buttons for it.
import icons { Icon }
import ../play/current
import ../play/hand
import ../play/hinting
import ../play/playback
import ../play/watching
import ../rules/days { days }
import ../rules/game { has_left_empty_handed }
import ../rules/shop { Shop, on_shelves }
import ../rules/story
import ../screens
import ../session
import ./plan { Stars }
import ./replay { ReplayControls }

live prompt: Text = if watching.prospect is some(prospect) {
  story.prospect(playback.scene.shop, prospect)
} else if watching.eye is some(eye) {
  bags = on_shelves(playback.scene.shop.shelves_in_sight(eye))
  "From there, a shopper can see {story.bags(bags)}."
} else if playback.is_rolling or playback.is_replaying {
  story.caption(playback.scene)
} else if hand.held is some(cell) {
  if current.game.shop.screens.has(cell) {
    "Choose a stand for the screen."
  } else {
    "Choose a shelf for the stack."
  }
} else if hinting.hint is some(hint) {
  advice(hint)
} else if current.game.shop.screens.is_empty() {
  "Pick up a stack of sugar, or wait."
} else {
  "Pick up a stack or a screen, or wait."
}

fn unserved_names(shop: Shop) -> Text {
  story.names(shop, shop.everyone().filter(who => has_left_empty_handed(shop, who)))
}

table advice(hint: hinting.Hint) -> Str {
  :thinking    => "Looking for the best move…"
  :unsure      => "Hint can’t tell what’s best here. It’s too tangled."
  :hopeless    => "There’s no saving the day from here. Undo, or restart."
  :best(:wait) => "The best thing to do now is wait."
  :best(_)     => "Try the move that’s marked in gold."
}

table verdict(stars: Int) -> Str {
  1    => "It can be done with less panic."
  2    => "It can be done in fewer moves."
  else => "No grocer could do better."
}

pub view Counter(on.choose_day) {
  <div class="counter panel">
    if playback.is_replaying {
      <Replaying/>
    } else if not playback.is_over {
      <Playing/>
    } else if playback.shows_win {
      <Won on.choose_day={on.choose_day()}/>
    } else {
      <Lost/>
    }
  </div>
}

view Playing() {
  <div class="words" role="status">
    <p class="prompt">{@prompt}</p>
    if hand.forecast is some(forecast) {
      <p class="forecast" class.danger={forecast.is_bad()}>{forecast.summary()}</p>
    }
  </div>
  <div class="buttons">
    <TakeBack/>
    <button class="ghost" disabled={not hand.can_move} on.click={session.ask_for_hint()}>
      <Icon name={icons.lightbulb}/>"Hint"
    </button>
    <button class="primary" disabled={not hand.can_move} on.click={session.play(:wait)}>
      <Icon name={icons.footprints}/>"Wait"
    </button>
  </div>
}

view Replaying() {
  <div class="words" role="status">
    <p class="muted">"Replay, turn {playback.scene.turn()} of {current.game.shop.turn}"</p>
    <p class="prompt">{@prompt}</p>
  </div>
  <div class="buttons"><ReplayControls/></div>
}

view Won(on.choose_day) {
  <div class="words" role="alert">
    <h2>
      <span class="success">"Sugar for everyone!"</span>" "<Stars earned={current.game.stars()}/>
    </h2>
    <p>{verdict(current.game.stars())}</p>
  </div>
  <div class="buttons">
    <TakeBack/>
    <button class="ghost" on.click={session.replay()}><Icon name={icons.play}/>"Replay"</button>
    if screens.screen is :shop(id, _) {
      <button class="primary" on.click={screens.open_editor(id)}>
        <Icon name={icons.pencil}/>"Edit"
      </button>
    } else if screens.screen is :day(index) and index + 1 < days.size {
      <button class="primary" on.click={screens.open_day(index + 1)}>
        "Next day"<Icon name={icons.arrow_right}/>
      </button>
    } else {
      <button class="primary" on.click={on.choose_day()}>"See your stars"</button>
    }
  </div>
}

view Lost() {
  <div class="words" role="alert">
    <h2 class="danger">"{unserved_names(current.game.shop)} left without sugar."</h2>
    if watching.prospect is not none { <p class="prompt">{@prompt}</p> }
  </div>
  <div class="buttons">
    <TakeBack/>
    <button class="primary" on.click={session.replay()}><Icon name={icons.play}/>"Replay"</button>
  </div>
}

view TakeBack() {
  <button class="ghost" disabled={not current.sitting.can_undo()} on.click={session.undo()}>
    <Icon name={icons.undo_2}/>"Undo"
  </button>
  <button class="ghost" disabled={not current.sitting.can_restart()} on.click={session.restart()}>
    <Icon name={icons.rotate_ccw}/>"Restart"
  </button>
}
