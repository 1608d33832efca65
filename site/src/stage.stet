// The picture of the sink, and the loop that keeps it moving.
import browser
import ./paint/frame
import ./paint/kitchen
import ./paint/picture
import ./play
import ./pointer
import ./targets

// A hidden tab gets no frames, so a longer gap than this many milliseconds is cut short.
const longest_frame = 100.0

const most_pixels_across = 2200

// Gives a canvas one pixel for each of the screen's. Returns true if that changed, which wipes it.
fn fit(canvas: HTMLCanvasElement) -> Bool {
  wanted = F64(canvas.client_width) * window.device_pixel_ratio
  width = wanted.round().to_int_clamped(100, most_pixels_across)
  if width == canvas.width { return false }
  canvas.width = width
  canvas.height = (F64(width) * picture.height / picture.width).round()
  true
}

fn keep_backdrop(canvas: HTMLCanvasElement) {
  pen = canvas.get_context("2d") else return
  kitchen.paint(pen)
  loop {
    if fit(canvas) { kitchen.paint(pen) }
    _ = await Window.next_frame()
  }
}

fn animate(canvas: HTMLCanvasElement) {
  pen = canvas.get_context("2d") else return
  var last_frame = await Window.next_frame()
  loop {
    _ = fit(canvas)
    frame.paint(pen, play.sink, play.froth, play.chosen, pointer.target)
    now = await Window.next_frame()
    play.advance(min(now - last_frame, longest_frame) / 1000.0)
    last_frame = now
  }
}

pub view Stage() {
  <div class="stage" class.paused={play.is_paused}>
    <canvas aria-hidden="true" on.mount={await keep_backdrop(element)}></canvas>
    <canvas
      id="sink"
      role="img"
      aria-label="The sink, with {play.sink.dishes.size.with_noun("dish", "dishes")} in it"
      class.can-grab={pointer.target is not none}
      class.is-grabbing={pointer.is_dragging}
      on.mount={await animate(element)}
      on.pointerdown={pointer.press(event)}
      on.pointermove={pointer.move(event)}
      on.pointerup={pointer.end_press(event, :player)}
      on.pointercancel={pointer.end_press(event, :interruption)}
      on.pointerleave={pointer.leave()}
      on.wheel={pointer.scroll(event)}
    ></canvas>
    <div role="status">
      if play.is_paused { <span class="sign">"Paused"</span> }
    </div>
  </div>
}

pub view Hint() { <p class="hint">{targets.hint(pointer.target)}</p> }
