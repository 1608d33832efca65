// The panel for the dish that was touched last. Its buttons do what the pointer can.
import icons { Icon }
import ./commands { Command, run }
import ./play
import ./room { amount_of }
import ./standing { Standing }
import ./tally { in_liters, rounded }

pub view Chosen() {
  <section class="panel chosen" tabindex="-1">
    if play.chosen is some(index) {
      <Details index={index}/>
    } else {
      <h2><span>"No dishes"</span></h2>
      <p class="muted">"That can't be right. Take one from the rack."</p>
    }
  </section>
}

view Details(index: Int) {
  dish = play.sink.dishes.get(index) else return
  standing = Standing(play.sink, index)
  water = in_liters(rounded(play.sink.water.in_dishes[index]))
  air = rounded(amount_of(standing.trapped_air))

  <h2>
    <span aria-live="polite">{dish.kind.label}</span>
    <button class="ghost small" on.click={run(:next_dish)}>
      "Next dish" <Icon name={icons.chevron_right}/>
    </button>
  </h2>
  <p class="footing">{standing.describe(play.sink)}</p>
  <p class="contents muted">
    if air > 0 { "{water} of water, {in_liters(air)} of trapped air" } else { "{water} of water" }
  </p>
  <div class="moves">
    <Move command={:press_left}/>
    <Move command={:press_right}/>
    <Move command={:turn_left}/>
    <Move command={:turn_right}/>
    <Move command={:top_up}/>
    <button class="small" on.click={run(:pick_up)}>
      if play.sink.hand is none { "Pick up" } else { "Let go" }
    </button>
    <Move command={:put_away}/>
  </div>
}

view Move(command: Command) {
  <button class="small" on.click={run(command)}>{command.label}</button>
}
