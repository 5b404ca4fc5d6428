test "the widest pen and the jump fit on any screen" (across: u16, down: u16) {
  stage = Stage(F64(across), F64(down))
  expect 0.0 < stage.pen_left and stage.fence_x(20.0) < stage.width - 40.0
  expect 100.0 < stage.shop_x(:baker) and stage.line_x(0) < stage.width - 100.0
  expect stage.lane_y + 300.0 < stage.floor_y()
}

test "a fence is found where it's drawn" (across: u16, down: u16, width: pen.Width) {
  stage = Stage(F64(across), F64(down))
  expect stage.span_at(stage.fence_x(F64(width))).is_near(F64(width), 0.000001)
}
