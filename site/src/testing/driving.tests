// Opens the page, and brings it to the moment that a test is about.
import test_tabs { BrowserTab, css, open_blank_tab, wait }
import ./sizes { Screen, WindowSize }

// The page gets few frames a second, which keeps tests quick, and time to draw the first of them.
pub fn open_page(
  address: Str = "/",
  window: WindowSize? = none,
  pixel_ratio: F64 = 1.0,
  has_touch: Bool = false,
  wants_less_motion: Bool = false,
) -> BrowserTab {
  tab = open_blank_tab()
  if window is some((across, down)) { tab.resize(across, down, pixel_ratio: pixel_ratio) }
  if has_touch { tab.add_touch_screen() }
  if wants_less_motion { tab.set_reduced_motion(true) }
  tab.set_frame_rate(5)
  tab.visit(address)
  wait(450ms)
  tab
}

// The line hasn't begun to move, so a test knows just how far it goes.
pub fn open_paused(address: Str) -> BrowserTab { open_page(address, wants_less_motion: true) }

// Narrows the pen to 3, and lets the heap grow well past the top of the screen.
pub fn grow_a_tall_heap(tab: BrowserTab) {
  tab.press_in("The pen's fence", "home")
  tab.press("right")
  wait(5s)
}

// Lets 14 sheep jump each second, and waits for them to land. A small window is quicker to paint.
pub fn stampede_for(tab: BrowserTab, time: Duration) {
  tab.resize(375, 600)
  tab.click("Stampede")
  wait(time)
  tab.click("Pause")
  wait(2s)
  tab.resize(1280, 800)
  wait(400ms)
}

// Waits for the rest of the thousand to land, without a skip.
pub fn stampede_to_dawn(tab: BrowserTab) {
  stampede_for(tab, Duration.from_ms((1000 - tally_of(tab)) * 1000 / 14 + 200))
  expect tab.texts(css(".tally")) == ["Asleep at last"]
}

// A real click would scroll a small window down to the button.
pub fn skip_to_dawn(tab: BrowserTab) {
  tab.fire_event("To dawn", "click")
  wait(1s)
}

pub fn step_back_in(tab: BrowserTab, screen: Screen) {
  tab.resize(screen.window.0, screen.window.1)
  tab.click("Step back")
  wait(400ms)
}

// Doubles the pixels, so that a stroke of the brush is wide enough to find.
pub fn sharpen(tab: BrowserTab) {
  tab.resize(1280, 800, pixel_ratio: 2.0)
  wait(400ms)
}

pub fn tally_of(tab: BrowserTab) -> Int {
  tab.texts(css(".tally"))[0].cut(' ').0.to_int() else panic("the night is over")
}

// Looks five times a second, and stops as soon as it sees this tally.
pub fn wait_for_tally(tab: BrowserTab, count: Int) {
  while tally_of(tab) < count { wait(200ms) }
  expect tally_of(tab) == count
}
