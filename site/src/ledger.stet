// The panel that says where the water is.
import ./play
import ./tally { Tally, in_liters }

table Place | label: Str {
  sink      | "In the sink"
  dishes    | "In dishes"
  falling   | "Falling"
  drain     | "Down the drain"
}

fn Place.share_of(self, tally: Tally) -> Int {
  match self {
    :sink => tally.in_sink
    :dishes => tally.in_dishes
    :falling => tally.falling
    :drain => tally.drained
  }
}

pub view Ledger() {
  live tally = Tally(play.sink.water)

  <section class="panel ledger">
    <h2>"Where the water is"</h2>
    <div class="shares" aria-hidden="true">
      for place in Place.all {
        <div class="place-{place.name}" style.flex-grow={place.share_of(@tally)}></div>
      }
    </div>
    <dl>
      for place in Place.all {
        <div class="place-{place.name}">
          <dt>{place.label}</dt>
          <dd>{in_liters(place.share_of(@tally))}</dd>
        </div>
      }
      <div class="total"><dt>"From the tap"</dt><dd>{in_liters(@tally.from_tap)}</dd></div>
    </dl>
  </section>
}
