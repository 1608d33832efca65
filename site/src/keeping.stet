// Keeps the sink in the browser, and opens it again at the next visit.
//
// A storage slot would hand one tab's sink to the others. So this reads only as the page opens, and
// writes only while its tab is the one that was last played in.
import page
import widgets/toasts
import ./instant { Instant }
import ./packing { pack, unpack }
import ./play
import ./scenes { Scene }

const sink_key = "sink"
const keeper_key = "keeper"

var tab_id = page.uuid()
var is_played_in = false
var last_kept = ""

task open {
  kept = Storage.get(:local, sink_key)
  if kept is some(text) and opened(text) is some(instant) {
    return play.open(instant, is_paused: true)
  }

  if kept is not none { say_refused() }
  play.open(Instant(Scene.after_lunch.sink()), is_paused: false)
  take_over()
}

fn opened(text: Str) -> Instant? { Instant.restored(try unpack(text)) }

fn say_refused() {
  toasts.show("That sink couldn't be opened", kind: :warning, duration: 10s)
}

// The player has done something here, so from now on this tab's sink is the one to keep.
pub fn take_over() {
  if is_keeper() { return }
  @is_played_in = true
  @last_kept = ""
  _ = Storage.set(:local, keeper_key, @tab_id)
  keep()
}

fn is_keeper() -> Bool {
  @is_played_in and (Storage.get(:local, keeper_key) else @tab_id) == @tab_id
}

// A moment that would be refused is passed over, since it would take the last good one's place. If
// the browser can't store it, nothing is said.
fn keep() {
  if not is_keeper() { return }
  saved = play.snapshot()
  text = pack(saved, :exact)
  if text == @last_kept or saved.sink() is none { return }
  if Storage.set(:local, sink_key, text) { @last_kept = text }
}

task keep_often {
  loop {
    await sleep(500ms)
    keep()
  }
}

task keep_on_leaving {
  loop {
    await Window.wait_for(["pagehide", "visibilitychange"])
    keep()
  }
}
