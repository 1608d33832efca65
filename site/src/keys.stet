// The keyboard, and the dialog that explains it and everything else.
import widgets/dialog
import widgets/shortcuts { Keys }
import ./commands { Command }
import ./play
import ./rack
import ./shapes { Kind }
import ./time_bar

type Stroke =
  | drop(Kind)
  | flip_rack
  | dish(Command)
  | tap
  | swing(F64)
  | plug
  | pause
  | wind(tenths: Int)
  | help

fn key(keys: Keys, label: Str, id: Stroke) -> shortcuts.Command<Stroke> {
  shortcuts.Command { id, label, keys }
}

fn dish_key(keys: Keys, command: Command) -> shortcuts.Command<Stroke> {
  key(keys, command.label, :dish(command))
}

const always: List<shortcuts.Command<Stroke>> = [
  key("1", "Drop a cup", :drop(:cup)),
  key("2", "Drop a glass", :drop(:glass)),
  key("3", "Drop a bowl", :drop(:bowl)),
  key("4", "Drop a mixing bowl", :drop(:mixing_bowl)),
  key("5", "Drop a pan", :drop(:pan)),
  key("6", "Drop a pot", :drop(:pot)),
  key("u", "Drop them upside down", :flip_rack),
  key("t", "Turn the tap on or off", :tap),
  key("a", "Swing the faucet left", :swing(-2.0)),
  key("d", "Swing the faucet right", :swing(2.0)),
  key("p", "Pull or replace the plug", :plug),
  key("k", "Pause, or play on", :pause),
  key("j", "Go back a second", :wind(10)),
  key("l", "Go forward a second", :wind(-10)),
  key("?", "Show this help", :help),
  dish_key("n", :next_dish),
  dish_key("w", :top_up),
  dish_key("z", :press_left),
  dish_key("x", :press_right),
  dish_key("g", :pick_up),
  dish_key("q", :turn_left),
  dish_key("e", :turn_right),
  dish_key("f", :turn_over),
  dish_key("backspace", :put_away),
]

// The arrows are left to scroll the page unless a dish is in the hand.
const while_holding: List<shortcuts.Command<Stroke>> = [
  dish_key("left", :carry_left),
  dish_key("right", :carry_right),
  dish_key("up", :carry_up),
  dish_key("down", :carry_down),
]

const every_key = always + while_holding

var listener = shortcuts.Listener()
var shows_help = false

pub fn press(event: KeyEvent) {
  keys = if play.sink.hand is none { always } else { every_key }
  stroke = @listener.press(event, keys) else return
  if event.repeat and not repeats(stroke) { return }
  match stroke {
    :drop(kind) => rack.drop_in(kind)
    :flip_rack => rack.flip()
    :dish(command) => commands.run(command)
    :tap => play.toggle_tap()
    :swing(distance) => play.swing_faucet(play.sink.plumbing.aim + distance)
    :plug => play.toggle_plug()
    :pause => time_bar.toggle_pause()
    :wind(tenths) => time_bar.wind_to(play.tenths_back + tenths)
    :help => @shows_help = true
  }
}

// Whether a key goes on acting while it's held down.
table repeats(stroke: Stroke) -> Bool {
  :dish(:next_dish | :top_up | :pick_up | :turn_over | :put_away) => false
  :dish(_) or :swing(_) or :wind(_) => true
  else                              => false
}

pub view Help() {
  <button class="small" on.click={@shows_help = true}>"How to play"</button>
  if @shows_help {
    <dialog.Dialog class="help" aria-label="How to play" on.close={@shows_help = false}>
      <h2>"How to play"</h2>
      <ul>
        <li><b>"Drop"</b> " a dish by clicking it in the rack, or drag it in from there."</li>
        <li>
          <b>"Carry"</b>
          " a dish by dragging it. To turn it, scroll or circle a second finger round it."
        </li>
        <li>
          <b>"Press"</b> " a rim by holding still on it. The longer you hold, the deeper it goes."
        </li>
        <li><b>"Swing"</b> " the faucet, lift its lever, or click the plug."</li>
        <li><b>"Top up"</b> " the chosen dish with exactly 0.10 L from the tap."</li>
        <li>
          <b>"Pause"</b> " to take a look. Press Play to go on, or just do something to the sink."
        </li>
        <li><b>"Wind back"</b> " up to a minute with the Time slider, even past a Start over."</li>
        <li>
          <b>"Copy link"</b> " to show someone this moment. Your own sink is kept for next time."
        </li>
      </ul>
      <shortcuts.Sheet commands={every_key}/>
      <footer>
        <button class="primary" autofocus on.click={@shows_help = false}>"Back to the sink"</button>
      </footer>
    </dialog.Dialog>
  }
}
