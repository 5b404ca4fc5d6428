// The fence is painted on the canvas. This lies over it, to take the pointer and the keys.
import extra/panes/divider { Divider }
import ./rules/pen { narrowest, widest }
import ./scene/fences { knob_of }
import ./state

pub var has_been_used = false

pub view FenceHandle() {
  var grabbed_at = 0.0

  live stage = state.stage
  live knob = knob_of(state.shot)
  live span = F64(state.sign.width)
  live column_pixels = (@stage.fence_x(@span + 0.5) - @stage.fence_x(@span - 0.5)) * @stage.scale

  <Divider
    class="fence"
    label="The pen's fence"
    size={state.sign.width}
    least={narrowest}
    most={widest}
    step={@column_pixels.round().to_int_clamped(1)}
    style.--knob-x="{(@knob.x * @stage.scale).round()}px"
    style.--knob-y="{(@knob.y * @stage.scale).round()}px"
    on.grab={
      @grabbed_at = @span
      @has_been_used = true
    }
    on.move={state.hold_fence(
      @stage.span_at(@stage.fence_x(@grabbed_at) + F64(value) / @stage.scale)
    )}
    on.release={state.release_fence()}
    on.keydown={
      if event.key == "Home" { state.set_width(narrowest) }
      if event.key == "End" { state.set_width(widest) }
    }
  />
}
