// The canvas, and the loop that keeps it moving.
import browser
import icons { Icon }
import extra/gestures
import ./handle { FenceHandle }
import ./paint/overview { paint_overview }
import ./paint/picture { paint_picture }
import ./paint/stamps { forget_stamps }
import ./rules/counts { Keeper }
import ./saving
import ./scene/boasts { boast_of }
import ./scene/flying { ribbon_strip }
import ./state

// A hidden tab gets no frames, so a longer gap than this counts as this.
const longest_frame_ms = 250

fn animate(canvas: HTMLCanvasElement) {
  measure(canvas)
  ResizeObserver(_ => measure(canvas)).observe(canvas)

  // When the browser's graphics are reset, it wipes the stamps' canvases along with this one.
  canvas.on_contextrestored(_ => forget_stamps())

  var last_frame = (await Window.next_frame()).round()
  loop {
    if state.is_stepped_back {
      paint_overview(canvas, state.night, state.stage, state.ribbons)
    } else {
      paint_picture(canvas, state.night, state.shot, state.ribbons, not handle.has_been_used)
    }

    now = (await Window.next_frame()).round()
    state.advance(time_between(last_frame, now))
    last_frame = now
  }
}

// A large poster holds up a frame too, but that mustn't hold up the night.
fn time_between(last_frame: F64, now: F64) -> u16 {
  longest = F64(longest_frame_ms) + max(saving.busy_until - last_frame, 0.0)
  u16(min(now - last_frame, longest).to_int_clamped(0, u16.max_value()))
}

fn measure(canvas: HTMLCanvasElement) {
  state.resize(F64(canvas.client_width), F64(canvas.client_height))
}

fn scroll_by_wheel(event: PointerEvent) {
  if state.is_stepped_back { return }

  // With these keys held, the wheel is left to zoom the page.
  if event.ctrl or event.meta { return }
  pixels = gestures.wheel(event).dy
  if pixels == 0.0 { return }

  // The page gets a notch that the heap has no room for. The browser then keeps the rest of that
  // spin, and the heap mustn't move too.
  is_cancelable = browser.event_of(event.handle)?.cancelable else false
  if page_can_scroll_up(pixels) and not (is_cancelable and state.shot.can_rise(pixels)) { return }
  if is_cancelable { event.prevent_default() }
  state.scroll_up(pixels)
}

// This goes by the part of the page that's in sight, which a pinch makes smaller than the window.
fn page_can_scroll_up(pixels: F64) -> Bool {
  sight = window.visual_viewport else return false
  room = if pixels > 0.0 {
    sight.page_top
  } else {
    F64(document.document_element.scroll_height) - sight.page_top - sight.height
  }

  room >= 1.0
}

fn scroll_by_key(event: KeyEvent) {
  if state.is_stepped_back { return }
  stage = state.stage
  motion = gestures.key(event, stage.width * stage.scale, stage.height * stage.scale) else return
  event.prevent_default()
  state.scroll_up(motion.dy)
}

pub view Street() {
  var pointers = gestures.Pointers()

  // If "Back to the top" goes while it has the focus, that falls to this div, which passes it on.
  <div
    class="street"
    class.upright={state.stage.is_upright}
    style.--ribbon-strip="{(ribbon_strip * state.stage.scale).round()}px"
    tabindex="-1"
    on.focus={Window.focus("picture")}
    on.wheel={scroll_by_wheel(event)}
  >
    <canvas
      id="picture"
      role="img"
      aria-label="A heap of numbered sheep"
      tabindex="0"
      on.keydown={scroll_by_key(event)}
      on.pointerdown={if event.button == 0 { @pointers.press(event) }}
      on.pointermove={if @pointers.move(event) is some(motion) { state.scroll_up(motion.dy) }}
      on.pointerup={@pointers.lift(event)}
      on.pointercancel={@pointers.cancel(event)}
      on.mount={await animate(element)}
    ></canvas>
    if not state.is_stepped_back { <FenceHandle/> }
    if not state.is_stepped_back and not state.shot.is_at_top() {
      <button class="primary to-top" on.click={state.return_to_top()}>
        <Icon name={icons.arrow_up}/>"Back to the top"
      </button>
    }
    <div class="sr-only" role="status">
      for keeper in Keeper.all {
        if boast_of(state.night, keeper) is some(boast) {
          <p>"The {keeper.name} gloats: {boast.words}"</p>
        }
      }
    </div>
  </div>
}
