// Keeps the sink in the browser, and opens that or a link's sink with the page.
//
// A storage slot would hand one tab's sink to the others. So this reads only as the page opens, and
// writes only while its tab is the one that was last played in.
import page
import router
import widgets/toasts
import ./instant { Instant }
import ./packing { pack, unpack }
import ./play
import ./pointer
import ./scenes { Scene }
import ./snapshot { Snapshot }

const sink_key = "sink"
const keeper_key = "keeper"

var tab_id = page.uuid()
var is_played_in = false
var last_kept = ""

// What the page has opened. A link stays in the address until it's played in.
type Source = nothing_yet | link | own_sink

var source = Source.nothing_yet

// A link that's pasted over the page's own address doesn't load the page again, and nor does Back.
task follow_address {
  restart on router.fragment()

  text = router.fragment()
  if unpack(text) is some(saved)
      and Instant.restored(Snapshot { ..saved, is_linked: true }) is some(instant) {
    keep()
    @is_played_in = false
    @source = :link
    return show(instant, is_paused: true)
  }

  if not text.is_empty() {
    say_refused()
    forget_link()
    if @source == :own_sink {
      pointer.let_go(:interruption)
      play.pause()
    }
  }

  if @source != :own_sink { open_kept() }
}

fn open_kept() {
  @source = :own_sink
  if Storage.get(:local, sink_key) is some(text) {
    if unpack(text) is some(saved) and Instant.restored(saved) is some(instant) {
      return show(instant, is_paused: true)
    }

    say_refused()
  }

  show(Instant(Scene.after_lunch.sink()), is_paused: false)
  take_over()
}

fn show(instant: Instant, is_paused: Bool) {
  pointer.let_go(:interruption)
  play.open(instant, is_paused)
}

fn forget_link() {
  if Href.on_this_site(router.url.cut('#').0) is some(plain) { router.replace(plain) }
}

// Once is enough, if a link and the kept sink are both refused.
action say_refused() {
  skip if running

  toasts.show("That sink couldn't be opened", kind: :warning, duration: 10s)
  await sleep(100ms)
}

// The player has done something here, so from now on this tab's sink is the one to keep.
pub fn take_over() {
  if is_keeper() { return }
  if @source == :link { forget_link() }
  @source = :own_sink
  @is_played_in = true
  @last_kept = ""
  _ = Storage.set(:local, keeper_key, @tab_id)
  keep()
}

fn is_keeper() -> Bool {
  @is_played_in and (Storage.get(:local, keeper_key) else @tab_id) == @tab_id
}

// A moment that would be refused is passed over, since it would take the last good one's place. If
// the browser can't store it, nothing is said.
fn keep() {
  if not is_keeper() { return }
  saved = play.snapshot()
  text = pack(saved, :exact)
  if text == @last_kept or saved.sink() is none { return }
  if Storage.set(:local, sink_key, text) { @last_kept = text }
}

task keep_often {
  loop {
    await sleep(500ms)
    keep()
  }
}

task keep_on_leaving {
  loop {
    await Window.wait_for(["pagehide", "visibilitychange"])
    keep()
  }
}
