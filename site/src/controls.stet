// The board under the picture.
import icons { Icon }
import ./chimes
import ./rules/captions { caption_for, gold_caption, ordinal }
import ./rules/counts { Keeper, highest_count, lowest_count }
import ./rules/night { Pace }
import ./rules/pen { flock_size, narrowest, widest }
import ./rules/samples { Sample }
import ./saving
import ./state

pub view Controls() {
  <div class="board">
    <div class="dials">
      <h1>"Two Shopkeepers " <span>"Count Sheep"</span></h1>
      <CountDial keeper={:baker}/>
      <CountDial keeper={:barber}/>
      <Dial
        class="pen"
        name="the pen's width"
        number={state.sign.width}
        least={narrowest}
        most={widest}
        caption={gold_caption(state.sign)}
        on.turn={state.set_width(value)}
      >
        "The pen is " <b>"{state.sign.width}"</b> " sheep wide"
      </Dial>
    </div>
    <div class="tools">
      <Samples/>
      <Playback/>
    </div>
  </div>
}

view CountDial(keeper: Keeper) {
  <Dial
    class="{keeper.name}"
    name="the {keeper.name}'s count"
    number={state.sign.counts.by(keeper)}
    least={lowest_count}
    most={highest_count}
    caption={caption_for(state.sign, keeper)}
    on.turn={state.set_count(keeper, value)}
  >
    "The {keeper.name} paints every " <b>{ordinal(state.sign.counts.by(keeper))}</b>
  </Dial>
}

view Dial(
  name: Str,
  number: Int,
  least: Int,
  most: Int,
  caption: Str,
  children: view(),
  on.turn: Int,
  ...div,
) {
  <div class="dial" ...>
    <Button
      aria-label="Decrease {name}"
      is_available={number > least}
      on.press={on.turn(number - 1)}
    >
      <Icon name={icons.minus}/>
    </Button>
    <div aria-live="polite" aria-atomic="true">
      <p>children()</p>
      <small>{caption}</small>
    </div>
    <Button
      aria-label="Increase {name}"
      is_available={number < most}
      on.press={on.turn(number + 1)}
    >
      <Icon name={icons.plus}/>
    </Button>
  </div>
}

// For a button that can become unavailable. With `disabled`, it would lose the keyboard's focus.
view Button(is_available: Bool, children: view(), on.press, ...button) {
  <button aria-disabled={not is_available} on.click={if is_available { on.press() }} ...>
    children()
  </button>
}

view Samples() {
  <div class="samples" role="group" aria-label="Patterns to try">
    for sample in Sample.all {
      <button aria-pressed={sample.sign == state.sign} on.click={state.set_sign(sample.sign)}>
        {sample.label}
      </button>
    }
  </div>
}

view Playback() {
  <div class="playback">
    <p class="tally">
      if state.is_over { "Asleep at last" } else { "{state.landed_count} of {flock_size} sheep" }
    </p>
    <div class="paces" role="group" aria-label="Pace">
      for pace in Pace.all {
        <button aria-pressed={pace == state.pace} on.click={state.set_pace(pace)}>
          {pace.label}
        </button>
      }
    </div>
    <Button class="pause" is_available={not state.is_over} on.press={state.toggle_pause()}>
      <Icon name={if state.is_paused { icons.play } else { icons.pause }}/>
      <span>
        if state.is_paused { "Go on" } else { "Pause" }
      </span>
    </Button>
    <button on.click={state.start_over()}>
      <Icon name={icons.rotate_ccw}/><span>"Start over"</span>
    </button>
    <Button is_available={not state.is_over} on.press={state.skip_to_dawn()}>
      <Icon name={icons.sunrise}/><span>"To dawn"</span>
    </Button>
    <button aria-pressed={chimes.is_on} on.click={chimes.toggle()}>
      <Icon name={icons.music}/><span>"Sound"</span>
    </button>
    <button aria-pressed={state.is_stepped_back} on.click={state.toggle_stepping_back()}>
      <Icon name={icons.zoom_out}/><span>"Step back"</span>
    </button>
    <Button is_available={state.landed_count > 0} on.press={saving.save_sign()}>
      <Icon name={icons.download}/><span>"Save"</span>
    </Button>
  </div>
}
