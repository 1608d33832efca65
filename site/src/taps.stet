// Controls for the plumbing, which can also be worked in the picture.
import ./play
import ./room { faucet_reach }

pub view Taps() {
  live tap: Int = play.sink.plumbing.tap
  live aim = play.sink.plumbing.aim.round()

  // A slider keeps its arrow keys, even while there's a dish in the hand.
  <div class="taps" on.keydown={if event.key.starts_with("Arrow") { event.stop_propagation() }}>
    <label>
      "Tap"
      <input type="range" min="0" max="100" step="5" value={@tap} on.input={play.set_tap(value)}/>
    </label>
    <label>
      "Faucet"
      <input
        type="range"
        min={-faucet_reach}
        max={faucet_reach}
        value={@aim}
        on.input={play.swing_faucet(value)}
      />
    </label>
    <button on.click={play.toggle_plug()}>
      if play.sink.plumbing.is_plugged { "Pull the plug" } else { "Plug the sink" }
    </button>
  </div>
}
