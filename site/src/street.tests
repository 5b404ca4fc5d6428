// The keyboard's focus is never dropped, though the buttons come and go.
import test_tabs { css, wait }
import ./testing/driving { grow_a_tall_heap, open_page }
import ./testing/looking { pixels_scrolled }

with test_tabs

test "after Enter on Back to the top, the picture has the focus, and Down scrolls it again" {
  tab = open_page()
  grow_a_tall_heap(tab)
  tab.scroll_by(css("canvas"), 0.0, 5000.0)
  tab.press_in("Back to the top", "enter")
  expect not tab.is_visible("Back to the top") and tab.is_focused(css("canvas"))
  expect pixels_scrolled(tab, () => tab.press("down")).is_near(67.6, 1.0)
}

test "however Back to the top goes, the picture gets the focus only if that button had it" {
  set_time_limit(240s)
  (button, canvas) = ("Back to the top", css("canvas"))
  holder = each(button, "Sound")
  way = each("press", "wheel", "wider pen", "step back", "new night")
  tab = open_page()
  grow_a_tall_heap(tab)
  tab.scroll_by(canvas, 0.0, 5000.0)
  tab.focus(holder)

  // None of these moves the focus by itself.
  match way {
    "press" => tab.fire_event(button, "click")
    "wheel" => tab.scroll_by(canvas, 0.0, -5000.0)
    "wider pen" => tab.fire_event("Dead heat", "click")
    "step back" => tab.fire_event("Step back", "click")
    else => tab.fire_event("Start over", "click")
  }

  wait(2s)
  expect not tab.is_visible(button)
  expect tab.is_focused(if holder == button { canvas } else { holder })
}

// This finds the buttons with the Tab key, so it covers any that's added later.
test "no button drops the focus, however often it's pressed" {
  set_time_limit(960s)
  key = each("enter", "space")
  tab = open_page()
  grow_a_tall_heap(tab)
  tab.resize(375, 600)  // A small window is quicker to paint.
  tab.press_in(css("canvas"), "down")
  var pressed = Set<Text>()
  for _ in 0..tab.count(css("button")) {
    tab.press("tab")
    while tab.count(css("button:focus")) == 0 { tab.press("tab") }
    name = tab.name_of(css("button:focus"))
    expect pressed.add(name)

    // That's enough to take any dial past its end.
    for _ in 0..20 { tab.press(key) }
    wait(200ms)
    expect (name, tab.is_focused(if tab.count(name) > 0 { name } else { css("canvas") }))
      == (name, true)
  }

  expect pressed.has("Back to the top") and pressed.has("Sound")
}
