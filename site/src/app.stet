// Dishes Afloat in the Sink. README.md says how the files fit together.
import widgets/toasts
import ./checklist { Checklist }
import ./chosen { Chosen }
import ./keys { Help }
import ./ledger { Ledger }
import ./play
import ./pointer
import ./rack { Rack }
import ./scenes { Scene }
import ./sound { SoundButton }
import ./stage { Stage }
import ./taps { Taps }

fn start_over(scene: Scene) {
  pointer.release()
  play.start(scene)
}

view Page() {
  <main on.keydown={keys.press(event)}>
    <header>
      <hgroup>
        <h1>"Dishes Afloat"</h1>
        <p>"They'll get done. Just not yet."</p>
      </hgroup>
      <div class="scenes" role="group" aria-label="Start over">
        <span class="muted">"Start over:"</span>
        for scene in Scene.all {
          <button class="small" on.click={start_over(scene)}>{scene.label}</button>
        }
      </div>
      <SoundButton/>
      <Help/>
    </header>
    <div class="counter">
      <Rack/>
      <Stage/>
      <Taps/>
    </div>
    <aside>
      <Chosen/>
      <Checklist/>
      <Ledger/>
    </aside>
    <toasts.ToastList/>
  </main>
}
