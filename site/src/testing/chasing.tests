// A page, and a night that's kept in step with it. The night only says where to look for something
// that moves. What's there has to be read from the canvas.
import test_tabs { BrowserTab, wait }
import ../rules/night { Night, Pace }
import ../rules/pattern { Sign }
import ../scene/figures { Figure }
import ../scene/in_view { figures_in_view }
import ../scene/shot { Shot }
import ../scene/stage { Stage }
import ./driving { open_paused }
import ./looking { stage_of }
import ./sizes { WindowSize }

pub data Chase { tab: BrowserTab, stage: Stage, night: Night, pace: Pace? = none }

// Takes up a page that's paused, with `count` sheep at rest in the pen and the view at the top.
pub fn Chase.new(tab: BrowserTab, sign: Sign, count: Int) -> Chase {
  Chase { tab, stage: stage_of(tab), night: Night(sign, head_start: count) }
}

// This also sets the night's clock by the page's, since a sheep's breath goes by that.
pub fn Chase.open(sign: Sign, window: WindowSize, pixel_ratio: F64 = 2.0) -> Chase {
  tab = open_paused("/?baker={sign.counts.baker}&barber={sign.counts.barber}&pen={sign.width}")
  tab.resize(window.0, window.1, pixel_ratio: pixel_ratio)
  wait(400ms)
  var chase = Chase(tab, sign, 4 * sign.width)
  chase.night.advance(800, none)
  chase
}

pub fn Chase.set_pace(edit self, pace: Pace) {
  @tab.click(pace.label)
  @pace = pace
}

pub fn Chase.widen_the_pen(edit self) {
  @tab.click("Increase the pen's width")
  @night.set_sign(Sign { ..@night.sign(), width: @night.heap.width + 1 })
}

pub fn Chase.narrow_the_pen(edit self) {
  @tab.click("Decrease the pen's width")
  @night.set_sign(Sign { ..@night.sign(), width: @night.heap.width - 1 })
}

pub fn Chase.run(edit self, ms: u16) {
  wait(Duration.from_ms(ms))
  @night.advance(ms, @pace)
}

pub fn Chase.shot(self) -> Shot { Shot(@stage, @night) }

// The sheep of the close view, from the back to the front.
pub fn Chase.in_view(self) -> List<Figure> { figures_in_view(@night, @shot()) }
