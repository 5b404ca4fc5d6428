// The loop that paints each frame, and moves the night on between them.
import browser
import ./handle
import ./paint/overview { paint_overview }
import ./paint/picture { paint_picture }
import ./paint/stamps { forget_stamps }
import ./saving
import ./state

// A hidden tab gets no frames, so a longer gap than this counts as this.
const longest_frame_ms = 250

pub fn animate(canvas: HTMLCanvasElement) {
  measure(canvas)
  ResizeObserver(_ => measure(canvas)).observe(canvas)

  // When the browser's graphics are reset, it wipes the stamps' canvases along with this one.
  canvas.on_contextrestored(_ => forget_stamps())

  var last_frame = (await Window.next_frame()).round()
  loop {
    if state.is_stepped_back {
      paint_overview(canvas, state.night, state.stage, state.ribbons)
    } else {
      paint_picture(canvas, state.night, state.shot, state.ribbons, not handle.has_been_used)
    }

    now = (await Window.next_frame()).round()
    state.advance(time_between(last_frame, now))
    last_frame = now
  }
}

// A large poster holds up a frame too, but that mustn't hold up the night.
fn time_between(last_frame: F64, now: F64) -> u16 {
  longest = F64(longest_frame_ms) + max(saving.busy_until - last_frame, 0.0)
  u16(min(now - last_frame, longest).to_int_clamped(0, u16.max_value()))
}

fn measure(canvas: HTMLCanvasElement) {
  state.resize(F64(canvas.client_width), F64(canvas.client_height))
}
