// The canvas, and the loop that keeps it moving.
import browser
import ./handle { FenceHandle }
import ./paint/picture { paint_picture }
import ./rules/counts { Keeper }
import ./scene/boasts { boast_of }
import ./state

// A hidden tab gets no frames, so a longer gap than this counts as this.
const longest_frame_ms = 250

fn animate(canvas: HTMLCanvasElement) {
  measure(canvas)
  ResizeObserver(_ => measure(canvas)).observe(canvas)
  var last_frame = (await Window.next_frame()).round()
  loop {
    paint_picture(canvas, state.night, state.shot, state.ribbons)
    now = (await Window.next_frame()).round()
    state.advance(u16((now - last_frame).to_int_clamped(0, longest_frame_ms)))
    last_frame = now
  }
}

fn measure(canvas: HTMLCanvasElement) {
  state.resize(F64(canvas.client_width), F64(canvas.client_height))
}

pub view Street() {
  <div class="street">
    <canvas
      role="img"
      aria-label="A heap of numbered sheep"
      on.mount={await animate(element)}
    ></canvas>
    <FenceHandle/>
    <div class="sr-only" role="status">
      for keeper in Keeper.all {
        if boast_of(state.sign, keeper) is some(boast) {
          <p>"The {keeper.name} gloats: {boast.words}"</p>
        }
      }
    </div>
  </div>
}
