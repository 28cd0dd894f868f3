// The canvas: its frames, and the pointer that moves over it.
import browser
import ./draw/pen { Pen }
import ./draw/scene
import ./layout
import ./play
import ./rules/plane { point }
import ./words

// More pixels than this cost a great deal to fill, and hardly show.
const pixel_budget = 3_200_000.0

// The finger that's leading him, if there is one.
var finger: Int? = none

// The picture's width and height in the screen's pixels, as the latest frame found them.
pub var picture_size = (0.0, 0.0)

pub view Stage() {
  <canvas
    role="img"
    aria-label={words.describe(play.story)}
    on.pointerdown={follow(event)}
    on.pointermove={follow(event)}
    on.pointerleave={leave(event)}
    on.pointercancel={leave(event)}
    on.mount={await animate(element)}
  ></canvas>
}

fn follow(event: PointerEvent) {
  if is_second_finger(event) { return }
  if event.touch { @finger = event.id }
  play.hear(:pointer(layout.fit(event.width, event.height).hand_at(point(event.x, event.y))))
}

fn leave(event: PointerEvent) {
  if is_second_finger(event) { return }
  @finger = none

  // A mouse that overshoots the left edge is still pulling.
  if event.x <= 0.0 and not event.touch { follow(event) } else { play.hear(:pointer(:away)) }
}

fn is_second_finger(event: PointerEvent) -> Bool { @finger is some(first) and event.id != first }

// A key or a finger that's lifted elsewhere is never reported. A page that's kept alive in the
// browser's history, or behind another app, may not hear that it has lost the focus.
task let_go_on_leaving {
  loop {
    await Window.wait_for(["blur", "pagehide", "visibilitychange"])
    @finger = none
    play.hear(:left_page)
  }
}

fn animate(canvas: HTMLCanvasElement) {
  context = canvas.get_context("2d", alpha: false) else return
  var last_frame = await Window.next_frame()
  loop {
    now = await Window.next_frame()
    play.advance((now - last_frame) / 1000.0)
    last_frame = now

    // Whatever sways or drifts by itself goes by this clock.
    seconds = if Window.matches_media("(prefers-reduced-motion: reduce)") {
      0.0
    } else {
      now / 1000.0
    }

    @picture_size = (F64(canvas.client_width), F64(canvas.client_height))
    draw(canvas, context, seconds)
  }
}

fn draw(canvas: HTMLCanvasElement, context: CanvasRenderingContext2D, seconds: F64) {
  (width, height) = @picture_size
  density = min(window.device_pixel_ratio, max((pixel_budget / (width * height)).sqrt(), 1.0))
  resize(canvas, (width * density).to_int_clamped(), (height * density).to_int_clamped())
  fitted = layout.fit(width, height)
  pen = Pen(context, fitted.origin * density, fitted.scale * density)
  scene.draw(pen, play.story, fitted, seconds)
}

// Setting a canvas's size makes the browser allocate it afresh, even if that hasn't changed.
fn resize(canvas: HTMLCanvasElement, width: Int, height: Int) {
  if canvas.width != width { canvas.width = width }
  if canvas.height != height { canvas.height = height }
}
