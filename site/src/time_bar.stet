// The controls under the picture, which stop time.
import icons { Icon }
import ./play
import ./pointer

pub fn toggle_pause() {
  pointer.release()
  if play.is_paused { play.play_on() } else { play.pause() }
}

pub view TimeBar() {
  <div class="time-bar">
    <button class="pause" class.primary={play.is_paused} on.click={toggle_pause()}>
      <Icon name={if play.is_paused { icons.play } else { icons.pause }}/>
      if play.is_paused { "Play" } else { "Pause" }
    </button>
  </div>
}
