// The rack of dishes above the sink. A click drops one in, and a drag carries it in.
import math { pi }
import page
import widgets/toasts
import ./paint/dishes { glaze }
import ./paint/picture
import ./placing { most_dishes }
import ./play { Cause }
import ./pointer
import ./shapes { Kind }
import ./vector { Vector }

var is_upside_down = false

live angle = if @is_upside_down { pi } else { 0.0 }

// What has come of the latest press on a dish in the rack.
type Press = idle | waiting(pointer: Int) | carried_in

var press = Press.idle

pub fn drop_in(kind: Kind) {
  if placing.set_down(play.sink, kind, @angle) is some(dish) { play.add(dish) } else { say_full() }
}

pub fn flip() { @is_upside_down = not @is_upside_down }

action say_full() {
  skip if running

  toasts.show(
    if play.sink.dishes.size < most_dishes {
      "The pile is too high. Move a dish, or put one away."
    } else {
      "The sink holds {most_dishes} dishes. Put one away first."
    }
  )
  await sleep(5s)
}

// Another finger can't take over from one that's carrying a dish in.
fn begin_drag(event: PointerEvent) {
  is_carrying = @press == :carried_in and pointer.is_dragging
  if event.button == 0 and not is_carrying { @press = :waiting(event.id) }
}

// The rack's button keeps the pointer for the whole drag, so it passes the moves on.
fn drag(kind: Kind, event: PointerEvent) {
  stage = page.rect("#sink") else return
  down = (event.client_y - stage.y) / stage.height
  point = picture.point_at((event.client_x - stage.x) / stage.width, down)
  if @press == :carried_in { pointer.follow(event.id, point) }
  if @press != :waiting(event.id) or down < 0.05 or pointer.is_dragging { return }

  @press = :carried_in
  dish = placing.bring_in(play.sink, kind, @angle, point) else return say_full()
  play.add(dish)
  pointer.carry(event.id, play.sink.dishes.size - 1, point)
}

fn end_drag(event: PointerEvent, cause: Cause) {
  if @press is :waiting(_) { @press = :idle }
  pointer.end_press(event, cause)
}

// A drag ends with a click as well. One from the keyboard has a count of 0, and follows no drag.
fn click(kind: Kind, event: PointerEvent) {
  if @press != :carried_in or event.click_count == 0 { drop_in(kind) }
}

pub view Rack() {
  <div class="rack" role="group" aria-label="Dishes to drop in">
    for kind in Kind.all {
      <button
        class="plain"
        on.pointerdown={begin_drag(event)}
        on.pointermove={drag(kind, event)}
        on.pointerup={end_drag(event, :player)}
        on.pointercancel={end_drag(event, :interruption)}
        on.click={click(kind, event)}
      >
        <Sketch kind={kind}/>
        {kind.label}
      </button>
    }
    <label>
      <input type="checkbox" role="switch" checked={edit @is_upside_down}/>
      "Upside down"
    </label>
  </div>
}

// It's drawn from the same outline as the dish itself.
view Sketch(kind: Kind) {
  outline = kind.shape().outline
  colors = glaze(kind)
  middle = (outline.wall[0].y + outline.wall[outline.wall.size / 2].y) / 2.0
  lines = [path(outline.wall)] + outline.handles.map(handle => path(handle))

  <svg viewBox="-17 -8 34 16" class.upside-down={@is_upside_down} aria-hidden="true">
    <g transform="scale(1 -1) translate({if kind == :pan { -3 } else { 0 }} {-middle})">
      <path d={path(outline.wall)} fill={colors.inside}/>
      <path d={lines.join(" ")} fill="none" stroke={colors.edge} stroke-width="1.3"/>
      <path d={lines.join(" ")} fill="none" stroke={colors.wall} stroke-width="0.8"/>
    </g>
  </svg>
}

fn path(points: [Vector]) -> Text {
  "M " + points.map(point => "{point.x.to_fixed(2)} {point.y.to_fixed(2)}").join(" L ")
}
