// The controls under the picture, which stop time and wind it back.
import icons { Icon }
import ./play
import ./pointer
import ./sharing { CopyLink }

pub fn toggle_pause() {
  pointer.let_go(:player)
  if play.is_paused { play.play_on() } else { play.pause() }
}

pub fn wind_to(tenths_back: Int) {
  pointer.let_go(:player)
  play.wind_to(tenths_back)
}

table how_far_back(tenths: Int) -> Text {
  0    => "Now"
  10   => "1 second back"
  else => if tenths % 10 == 0 { "{tenths / 10} seconds back" } else { "{tenths / 10}.{tenths % 10} seconds back" }
}

pub view TimeBar() {
  live seconds = F64(-play.tenths_back) / 10.0

  <div class="time-bar">
    <button class="pause" class.primary={play.is_paused} on.click={toggle_pause()}>
      <Icon name={if play.is_paused { icons.play } else { icons.pause }}/>
      if play.is_paused { "Play" } else { "Pause" }
    </button>
    <label>
      "Time"
      <input
        type="range"
        min={F64(-play.reach) / 10.0}
        max="0"
        step="0.1"
        value={@seconds}
        aria-valuetext={how_far_back(play.tenths_back)}
        on.input={wind_to((-10.0 * value).round().to_int_clamped())}
        on.keydown={if event.key.starts_with("Arrow") { event.stop_propagation() }}
      />
    </label>
    <span class="how-far" aria-hidden="true">{how_far_back(play.tenths_back)}</span>
    <CopyLink/>
  </div>
}
