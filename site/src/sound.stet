// The sounds of the sink, which are all synthesized. They're off until somebody asks for them.
import browser
import icons { Icon }
import random
import ./news { Knock, News }
import ./shapes { Kind }

// `rush` is the volume of a hiss that never stops, and that stands for running water.
data Speaker { context: AudioContext, rush: GainNode }

// A browser allows sound only after a click, so this is made when it's first turned on.
var speaker: Speaker? = none
var is_on = false

// When the last note began, on the speaker's clock.
var last_note = 0.0

// How much water has been landing lately, as an area in each tick.
var splashing = 0.0

fn toggle() {
  if @speaker is none and window.supports("AudioContext") { @speaker = new_speaker() }
  @is_on = not @is_on
  hush()
}

// Stops the hiss. A note dies away by itself, within a quarter of a second.
pub fn hush() {
  @splashing = 0.0
  if @speaker is some(it) {
    it.rush.gain.set_target_at_time(0.0, it.context.current_time, 0.02)
  }
}

fn new_speaker() -> Speaker {
  context = AudioContext()
  length = 2 * context.sample_rate.to_int_clamped(8000, 192_000)
  noise = AudioBuffer(length: length, sample_rate: context.sample_rate)
  var rng = random.new(1)
  noise.copy_to_channel(List.filled_by(length, _ => F32(2.0 * rng.float() - 1.0)), 0)

  source = AudioBufferSourceNode(context, buffer: noise, loop_value: true)
  filter = BiquadFilterNode(context, type: :bandpass, frequency: 1100, q: 0.7)
  rush = GainNode(context, gain: 0)
  source.connect(filter)
  filter.connect(rush)
  rush.connect(context.destination)
  source.start()
  Speaker { context, rush }
}

// Plays one tick's news, and the bubbles that burst in it.
pub fn hear(news: News, burst_radii: [F64]) {
  if not @is_on { return }
  it = @speaker else return
  now = it.context.current_time

  // The hiss is always left fading out, so that it stops if a hidden tab's frames do.
  @splashing += 0.1 * (news.splashes.sum(splash => splash.area) - @splashing)
  it.rush.gain.cancel_scheduled_values(now)
  it.rush.gain.set_target_at_time(min(0.1 * @splashing.sqrt(), 0.16), now, 0.03)
  it.rush.gain.set_target_at_time(0.0, now + 0.2, 0.05)

  // Notes that come too close together are only noise.
  if now - @last_note < 0.045 { return }
  if news.knock is some(knock) {
    clink(it.context, knock)
  } else if burst_radii.max() is some(radius) {
    // A larger bubble rings lower, and each rises in pitch as it bursts.
    note(it.context, from: 330.0 / radius, to: 700.0 / radius, volume: 0.14, seconds: 0.11)
  }
}

table pitch(kind: Kind) -> F64 {
  :cup         => 2100.0
  :glass       => 2650.0
  :bowl        => 1500.0
  :mixing_bowl => 980.0
  :pan         => 520.0
  :pot         => 350.0
}

fn clink(context: AudioContext, knock: Knock) {
  volume = min(knock.speed / 900.0, 0.12)
  (low, high) = (pitch(knock.kind), 2.76 * pitch(knock.kind))
  note(context, from: low, to: low, volume: volume, seconds: 0.25)
  note(context, from: high, to: high, volume: 0.4 * volume, seconds: 0.08)
}

fn note(context: AudioContext, from: F64, to: F64, volume: F64, seconds: F64) {
  now = context.current_time
  @last_note = now
  (tone, fade) = (OscillatorNode(context), GainNode(context))
  tone.frequency.set_value_at_time(from, now)
  tone.frequency.exponential_ramp_to_value_at_time(to, now + seconds)
  fade.gain.set_value_at_time(volume, now)
  fade.gain.exponential_ramp_to_value_at_time(0.0005, now + seconds)
  tone.connect(fade)
  fade.connect(context.destination)
  tone.start(now)
  tone.stop(now + seconds)
}

pub view SoundButton() {
  <button class="small" aria-pressed={@is_on} on.click={toggle()}>
    <Icon name={if @is_on { icons.volume_2 } else { icons.volume_x }}/>
    "Sound"
  </button>
}
