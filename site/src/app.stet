// Dishes Afloat in the Sink. README.md says how the files fit together.
import widgets/toasts
import ./checklist { Checklist }
import ./chosen { Chosen }
import ./keys { Help }
import ./ledger { Ledger }
import ./play
import ./pointer
import ./rack { Rack }
import ./scenes { Scene }
import ./sharing { BrowserCopier, Copier }
import ./sink
import ./snapshot
import ./sound { SoundButton }
import ./stage { Hint, Stage }
import ./taps { Taps }
import ./time_bar { TimeBar }
import ./timeline
import ./water

with Copier = BrowserCopier {}

// Whatever the player does, water comes only from the tap or with a new scene, and goes only by the
// drain. Those are reached only through a tick or a top-up, whose own claims say how much passes.
claim never uses water.Water.run_tap except [sink.Sink.step, sink.Sink.top_up, Scene.sink]
claim never uses water.Water.drain except [sink.Sink.step]

// The only other water is that of a saved sink, which has to pass inspection.
claim never uses water.Water.restored except [snapshot.Snapshot.sink]

// Only a tick that's played wins a feat or makes a sound, and not one that's gone over in winding.
claim never uses checklist.award except [play.advance]
claim never uses sound.hear except [play.advance]

// A move is made only where it's asked whether that takes over the kept sink, or where the answer
// is known.
claim never uses timeline.Timeline.make except [
  play.make,
  play.empty_hand,
  play.top_up_chosen,
  play.wind_to,
]

fn start_over(scene: Scene) {
  pointer.let_go(:player)
  play.start(scene)
}

view Page() {
  <main on.keydown={keys.press(event)}>
    <header>
      <hgroup>
        <h1>"Dishes Afloat"</h1>
        <p>"They'll get done. Just not yet."</p>
      </hgroup>
      <div class="scenes" role="group" aria-label="Start over">
        <span class="muted">"Start over:"</span>
        for scene in Scene.all {
          <button class="small" on.click={start_over(scene)}>{scene.label}</button>
        }
      </div>
      <SoundButton/>
      <Help/>
    </header>
    <div class="counter">
      <Rack/>
      <Stage/>
      <TimeBar/>
      <Hint/>
      <Taps/>
    </div>
    <aside>
      <Chosen/>
      <Checklist is_linked={play.is_linked}/>
      <Ledger/>
    </aside>
    <toasts.ToastList/>
  </main>
}
