// The ribbons can be read, wherever they fly.
import test_tabs { BoundingBox, TestColor, css, wait }
import ../rules/counts { Keeper }
import ../rules/night { Night }
import ../rules/pattern { Sign }
import ../scene/flying { placing_of }
import ../scene/shot { Shot }
import ../testing/boasting { all_boasts, announced, is_written, read_ribbons, read_ribbons_at }
import ../testing/chasing { Chase }
import ../testing/driving { open_paused, sharpen, stampede_for, tally_of }
import ../testing/looking { coat_at, coat_by_arithmetic, color_in, is_in_the_open, stage_of }
import ../testing/sizes { Screen, ribbon_stages }

with test_tabs

test "a keeper's second ribbon has its own words" {
  set_time_limit(120s)
  tab = open_paused("/")
  sharpen(tab)
  wait(400ms)
  expect read_ribbons(tab) == ["Straight as a baguette!"]
  for _ in 0..3 { tab.press_in("The pen's fence", "left") }
  wait(1200ms)
  expect read_ribbons(tab) == ["Rise to that, barber!"]
}

// This is all one visit, so that a picture that's kept from an earlier ribbon would show.
test "each of the twelve boasts reads on the canvas as it does to a screen reader" {
  set_time_limit(240s)
  tab = open_paused("/?baker=2&barber=12&pen=12")
  sharpen(tab)

  // A tie, and the baker's five. Then the keepers swap counts, for the barber's five.
  turns = [("Decrease the pen's width", 0)]
    + List.filled(5, ("Decrease the pen's width", 2))
    + [("Increase the baker's count", 10), ("Decrease the barber's count", 10)]
    + List.filled(4, ("Increase the pen's width", 2))

  var seen = Set<Text>()
  for (button, clicks) in turns {
    for _ in 0..clicks { tab.click(button) }
    wait(1200ms)
    (painted, told) = (read_ribbons(tab), announced(tab))
    expect painted.size == told.size
    for i, words in painted {
      expect told[i].ends_with(" gloats: {words}")
      seen.add(words)
    }
  }

  expect seen.size == 12
}

// The box around a ribbon's words, in pixels.
fn box_of_words(boast: Boast, shot: Shot) -> BoundingBox {
  (placing, scale) = (placing_of(boast, shot), shot.stage.scale)
  (length, unit) = (width_of(boast.words), placing.size * scale)
  BoundingBox {
    x: placing.at.x * scale - length / 2.0 * unit,
    y: placing.at.y * scale - 27.0 * unit,
    width: length * unit,
    height: 60.0 * unit,
  }
}

test "however far the view has scrolled, every boast is in the picture" {
  night = Night(Sign(3, 4, 9), head_start: 1000)
  for screen in Screen.all {
    (across, down) = screen.canvas
    for below in 0..1000 {
      for boast in all_boasts {
        box = box_of_words(boast, Shot(screen.stage(), night, lookout: F64(below)))
        expect 0.0 < box.x < across - box.width and 0.0 < box.y < down - box.height
      }
    }
  }
}

test "ribbons can be read all the way down to sheep 1, clear of the button and the knob" {
  set_time_limit(240s)
  (width, boasts) = each((9, all_boasts[2..3]), (12, all_boasts[10..]))
  tab = open_paused("/?pen={width}")
  stampede_for(tab, 25s)
  night = Night(Sign(3, 4, width), head_start: tally_of(tab))
  for screen in [Screen.low_laptop, :phone] {
    tab.resize(screen.window.0, screen.window.1, pixel_ratio: 3.0)
    wait(200ms)
    var shot = Shot(stage_of(tab), night)
    for pixels in [20.0, 50.0, 50.0, 5000.0] {
      tab.scroll_by(css("canvas"), 0.0, pixels)
      wait(200ms)
      shot = Shot(shot.stage, night, lookout: shot.lookout_after(night, -pixels / shot.stage.scale))
      expect read_ribbons_at(tab, it => placing_of(it, shot)) == boasts.map(it => it.words)
      for boast in boasts {
        expect not box_of_words(boast, shot).overlaps(tab.bounding_box("Back to the top"))
        expect not box_of_words(boast, shot).overlaps(tab.bounding_box("The pen's fence"))
      }
    }

    expect shot.altitude() == 0.0
    tab.click("Back to the top")
  }
}

test "in a picture of any shape, every ribbon shows to the tips of its tails" {
  for stage in ribbon_stages {
    for boast in all_boasts {
      placing = placing_of(boast, Shot(stage, Night(Sign(3, 4, 9))))
      expect placing.at.x + (half_length(boast) + tail_length) * placing.size < stage.width
      expect placing.at.y > 32.0 * placing.size
    }
  }
}

// White wool is bright enough to pass for a letter, so this takes it for black.
fn unless_wool(color: TestColor) -> TestColor {
  if color.r > 200 and color.g > 200 and color.b > 200 {
    TestColor { r: 0, g: 0, b: 0 }
  } else {
    color
  }
}

test "through ten seconds of a stampede, the boasts can be read and hide no sheep" {
  set_time_limit(240s)
  (width, boasts) = each((3, all_boasts[1..2]), (9, all_boasts[2..3]), (12, all_boasts[10..]))
  window = each((1366, 650), (1280, 800), (960, 1040), (390, 800))
  sign = Sign(3, 4, width)
  var chase = Chase.open(sign, window, pixel_ratio: if window.0 < 500 { 3.0 } else { 2.0 })
  var seen = 0
  (tab, stage) = (chase.tab, chase.stage)
  chase.set_pace(:stampede)
  for _ in 0..50 {
    chase.run(200)
    for boast in boasts {
      expect is_written(boast, placing_of(boast, chase.shot()), (x, y) => {
        unless_wool(color_in(tab, stage, x, y))
      })
    }

    // These are the sheep that come nearest to the ribbons' tails.
    in_view = chase.in_view()
    for i, figure in in_view {
      if figure.at.y > stage.lane_y - 102.0 { continue }
      if not is_in_the_open(stage, figure, in_view[i + 1..]) { continue }

      // One that doubles back can pass behind a raised brush, which reaches further.
      if Keeper.all.any(it => 0.0 < figure.at.x - stage.shop_x(it) < 100.0) { continue }
      expect coat_at(tab, stage, figure) == coat_by_arithmetic(sign, figure.number)
      seen += 1
    }
  }

  expect seen >= 50
}
