// The controls for going back over the day.
import icons { Icon }
import ../session

pub view ReplayControls() {
  <button
    class="ghost icon"
    aria-label="Previous scene"
    disabled={session.shown == 0}
    on.click={session.review(session.shown - 1)}
  >
    <Icon name={icons.chevron_left}/>
  </button>
  <button
    class="icon"
    aria-label={if session.is_rolling { "Pause" } else { "Play" }}
    on.click={session.play_or_pause()}
  >
    <Icon name={if session.is_rolling { icons.pause } else { icons.play }}/>
  </button>
  <button
    class="ghost icon"
    aria-label="Next scene"
    disabled={session.shown == session.last_scene}
    on.click={session.review(session.shown + 1)}
  >
    <Icon name={icons.chevron_right}/>
  </button>
  <input
    type="range"
    aria-label="Scene"
    min="0"
    max={session.last_scene}
    value={session.shown}
    style.width="8rem"
    on.input={session.review(value)}
  />
  <button class="primary" on.click={session.end_replay()}>"Done"</button>
}
