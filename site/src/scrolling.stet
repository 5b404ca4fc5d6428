// Scrolls the heap by the wheel and the keys.
import browser
import extra/gestures
import ./state

type Scroller = heap | page

// Once the page has had a notch, the browser keeps the rest of that spin, and those notches can't
// be canceled. The heap mustn't move as well, so it only has them if the page can go no further.
table taker_of_notch(page_has_room: Bool, heap_has_room: Bool, is_cancelable: Bool) -> Scroller {
  false | _     | _     => :heap
  true  | false | _     => :page
  true  | true  | false => :page
  true  | true  | true  => :heap
}

pub fn scroll_by_wheel(event: PointerEvent) {
  if state.is_stepped_back { return }

  // With these keys held, the wheel is left to zoom the page.
  if event.ctrl or event.meta { return }
  pixels = gestures.wheel(event).dy
  if pixels == 0.0 { return }

  is_cancelable = browser.event_of(event.handle)?.cancelable else false
  taker = taker_of_notch(page_can_scroll(pixels), state.shot.can_scroll(pixels), is_cancelable)
  if taker == :page { return }
  if is_cancelable { event.prevent_default() }
  state.scroll_up(pixels)
}

// Whether the page has any room to move up, or down if `pixels` is negative. This goes by the part
// that's in sight, which a pinch makes smaller than the window.
fn page_can_scroll(pixels: F64) -> Bool {
  sight = window.visual_viewport else return false
  room = if pixels > 0.0 {
    sight.page_top
  } else {
    F64(document.document_element.scroll_height) - sight.page_top - sight.height
  }

  room >= 1.0
}

pub fn scroll_by_key(event: KeyEvent) {
  if state.is_stepped_back { return }
  stage = state.stage
  motion = gestures.key(event, stage.width * stage.scale, stage.height * stage.scale) else return
  event.prevent_default()
  state.scroll_up(motion.dy)
}
