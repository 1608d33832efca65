// The feats that the player has done. They're kept in the browser, by name.
import icons { Icon }
import json { Json }
import storage
import widgets/toasts
import ./feats { Feat }

data Progress { feats: List<Text> = [] }
Progress is Json

live saved = storage.slot("progress", Progress {})
live done = Feat.all.filter(feat => @saved.value.feats.has(feat.name))

pub fn award(feat: Feat) {
  if @done.has(feat) { return }
  name: Text = feat.name
  @saved.change(it => if not it.feats.has(name) { it.feats.push(name) })
  toasts.show("{feat.title}! That's {@done.size} of {Feat.all.size}.", kind: :success)
}

pub view Checklist(is_linked: Bool) {
  <section class="panel checklist">
    <h2>"Instead of washing up" <small>"{@done.size} of {Feat.all.size}"</small></h2>
    if is_linked {
      <p class="linked">"This sink came by link, so it wins no feats. Start over to win more."</p>
    }
    <ul>
      for feat in Feat.all {
        is_done = @done.has(feat)
        <li class.done={is_done}>
          <Icon name={if is_done { icons.circle_check } else { icons.circle }}/>
          <b>
            {feat.title} if is_done { <span class="sr-only">" (done)"</span> }
          </b>
          <span class="muted">{feat.how}</span>
        </li>
      }
    </ul>
    if @done.size == Feat.all.size {
      <p class="all-done">"There's nothing left to do but the dishes."</p>
    }
  </section>
}
