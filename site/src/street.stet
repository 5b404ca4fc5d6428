// The picture, with the controls that lie over it.
import browser
import icons { Icon }
import extra/gestures
import ./frames { animate }
import ./handle { FenceHandle }
import ./rules/counts { Keeper }
import ./scene/boasts { boast_of }
import ./scene/flying { ribbon_strip }
import ./scrolling { scroll_by_key, scroll_by_wheel }
import ./state

pub view Street() {
  var pointers = gestures.Pointers()

  // If "Back to the top" goes while it has the focus, that falls to this div, which passes it on.
  <div
    class="street"
    class.upright={state.stage.is_upright}
    style.--ribbon-strip="{(ribbon_strip * state.stage.scale).round()}px"
    tabindex="-1"
    on.focus={Window.focus("picture")}
    on.wheel={scroll_by_wheel(event)}
  >
    <canvas
      id="picture"
      role="img"
      aria-label="A heap of numbered sheep"
      tabindex="0"
      on.keydown={scroll_by_key(event)}
      on.pointerdown={if event.button == 0 { @pointers.press(event) }}
      on.pointermove={if @pointers.move(event) is some(motion) { state.scroll_up(motion.dy) }}
      on.pointerup={@pointers.lift(event)}
      on.pointercancel={@pointers.cancel(event)}
      on.mount={await animate(element)}
    ></canvas>
    if not state.is_stepped_back { <FenceHandle/> }
    if not state.is_stepped_back and not state.shot.is_at_top() {
      <button class="primary to-top" on.click={state.return_to_top()}>
        <Icon name={icons.arrow_up}/>"Back to the top"
      </button>
    }
    <div class="sr-only" role="status">
      for keeper in Keeper.all {
        if boast_of(state.night, keeper) is some(boast) {
          <p>"The {keeper.name} gloats: {boast.words}"</p>
        }
      }
    </div>
  </div>
}
