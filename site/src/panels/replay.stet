// The controls for going back over the game.
import icons { Icon }
import ../play/playback
import ../session

pub view ReplayControls() {
  <button
    class="ghost icon"
    aria-label="Previous scene"
    disabled={playback.shown == 0}
    on.click={session.review(playback.shown - 1)}
  >
    <Icon name={icons.chevron_left}/>
  </button>
  <button
    class="icon"
    aria-label={if playback.is_rolling { "Pause" } else { "Play" }}
    on.click={session.play_or_pause()}
  >
    <Icon name={if playback.is_rolling { icons.pause } else { icons.play }}/>
  </button>
  <button
    class="ghost icon"
    aria-label="Next scene"
    disabled={playback.shown == playback.last_scene}
    on.click={session.review(playback.shown + 1)}
  >
    <Icon name={icons.chevron_right}/>
  </button>
  <input
    type="range"
    aria-label="Scene"
    min="0"
    max={playback.last_scene}
    value={playback.shown}
    style.width="8rem"
    on.input={session.review(value)}
  />
  <button class="primary" on.click={session.end_replay()}>"Done"</button>
}
