// What the page knows, and the ways in which a visitor can change it.
import ./address
import ./rules/counts { Count, Keeper }
import ./rules/night { Night, Pace }
import ./rules/pattern { Sign }
import ./rules/pen { Width }
import ./scene/boasts { Ribbon, advance_ribbons }
import ./scene/shot { Shot }
import ./scene/stage { Stage }

// The page opens on a few rows, so that there's a pattern to see at once.
const opening_rows = 4

pub var night = opening_night(address.read_sign())
pub var ribbons = List<Ribbon>()
pub var stage = Stage(1280.0, 660.0)
pub var pace = Pace.trot
pub var is_paused = Window.matches_media("(prefers-reduced-motion: reduce)")
pub var is_stepped_back = false
var lookout: F64? = none

pub live sign = @night.sign()
pub live landed_count = @night.landed_count()
pub live is_over = @night.is_over()
pub live shot = Shot(@stage, @night, lookout: @lookout)

fn opening_night(first_sign: Sign) -> Night {
  Night(first_sign, head_start: opening_rows * first_sign.width)
}

// Browsers limit how often an address may change, so this waits for the fence to rest.
task keep_address {
  restart on @sign

  await sleep(400ms)
  address.write_sign(@sign)
}

pub fn advance(ms: u16) {
  @night.advance(ms, if @is_paused { none } else { @pace })
  advance_ribbons(edit @ribbons, @night, ms)

  // A wider pen can bring the top down into view, and the view then follows it again.
  if not @is_stepped_back and @shot.is_at_top() { @lookout = none }
}

pub fn resize(across: F64, down: F64) { @stage = Stage(across, down) }

pub fn set_sign(chosen: Sign) { @night.set_sign(chosen) }

pub fn set_count(keeper: Keeper, count: Count) {
  var changed = copy @sign
  match keeper {
    :baker => changed.counts.baker = count
    :barber => changed.counts.barber = count
  }

  @night.set_sign(changed)
}

pub fn set_width(width: Width) { @night.set_sign(Sign { ..@sign, width }) }

pub fn hold_fence(span: F64) { @night.hold_fence(span) }

pub fn release_fence() { @night.release_fence() }

// Whoever chooses a pace wants the sheep to move, so this ends a pause.
pub fn set_pace(chosen: Pace) {
  @pace = chosen
  @is_paused = false
}

pub fn toggle_pause() { @is_paused = not @is_paused }

pub fn start_over() {
  @night = Night(@sign)
  @lookout = none
  @is_paused = false
}

pub fn skip_to_dawn() { @night.skip_to_dawn() }

pub fn scroll_up(pixels: F64) {
  if @is_stepped_back { return }
  @lookout = @shot.lookout_after(@night, pixels / @stage.scale)
}

pub fn return_to_top() { @lookout = none }

pub fn toggle_stepping_back() {
  @is_stepped_back = not @is_stepped_back

  // The fence goes, so a hand that's on it would have nothing to let go of.
  @night.release_fence()
}
