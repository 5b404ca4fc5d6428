// Opens the files that "Save" gives, and reads them back from their pixels.
import gzip
import test_tabs { BrowserTab, TestColor, TestFile, becomes_true, wait }
import ./paint/alphabet { width_of }
import ./paint/lettering { script }
import ./rules/night { Night }
import ./rules/pattern { Sign }
import ./testing/boasting { read_boasts, read_ribbons, stroke_starts }
import ./testing/digits { dots_on, nearest_digit, sample_dots }
import ./testing/driving { open_paused, sharpen, stampede_for, tally_of, wait_for_tally }
import ./testing/looking { coats_up_to, letter_for, pixel_on }
import ./testing/whole_sign { read_boards }

with test_tabs

data Png { across: Int, down: Int, channels: Int, bytes: List<u8> }

fn Png.new(file: [u8]) -> Png {
  expect file[1..4] == "PNG".bytes and file[24] == 8 and file[25] is 2 | 6
  var packed = List<u8>(), at = 8
  while at < file.size {
    size = number_at(file, at)
    if file[at + 4..at + 8] == "IDAT".bytes { packed.extend(file[at + 8..at + 8 + size]) }
    at += size + 12
  }

  (across, down, channels) =
    (number_at(file, 16), number_at(file, 20), if file[25] == 2 { 3 } else { 4 })
  var bytes = gzip.decompress(packed, max_output: 70_000_000, format: :zlib)

  // Each row begins with a byte that says how the rest were guessed from their neighbors.
  stride = across * channels + 1
  for y in 0..down {
    for x in 1..stride {
      i = y * stride + x
      left = if x > channels { Int(bytes[i - channels]) } else { 0 }
      above = if y > 0 { Int(bytes[i - stride]) } else { 0 }
      corner = if x > channels and y > 0 { Int(bytes[i - stride - channels]) } else { 0 }
      bytes[i] = u8.wrap(Int(bytes[i]) + guess(bytes[y * stride], left, above, corner))
    }
  }

  Png { across, down, channels, bytes }
}

fn number_at(file: [u8], at: Int) -> Int { Int(file.be32(at) else panic("the PNG is cut short")) }

fn guess(filter: u8, left: Int, above: Int, corner: Int) -> Int {
  (off_left, off_above) = ((above - corner).abs(), (left - corner).abs())
  off_corner = (left + above - 2 * corner).abs()
  match filter {
    0 => 0
    1 => left
    2 => above
    3 => (left + above) / 2
    else => if off_left <= min(off_above, off_corner) {
      left
    } else if off_above <= off_corner {
      above
    } else {
      corner
    }
  }
}

fn Png.color_at(self, pixel: (F64, F64)) -> TestColor {
  (x, y) = (pixel.0.floor().to_int() else -1, pixel.1.floor().to_int() else -1)
  expect 0 <= x < @across and 0 <= y < @down
  at = y * (@across * @channels + 1) + 1 + x * @channels
  TestColor { r: @bytes[at], g: @bytes[at + 1], b: @bytes[at + 2] }
}

fn save(tab: BrowserTab) -> TestFile {
  earlier = tab.downloads().size
  tab.press_in("Save", "enter")
  expect becomes_true(10s, () => tab.downloads().size == earlier + 1)
  tab.downloads()[earlier]
}

fn expect_a_poster(file: TestFile, sign: Sign, count: Int, boasts: [Str]) {
  expect file.name == "sheep-{sign.counts.baker}-{sign.counts.barber}-{sign.width}.png"

  // The plan only says where to look.
  (png, plan) = (Png(file.body), Poster(Night(sign, head_start: count)))
  (paper, scale) = (plan.paper, plan.scale)
  expect (F64(png.across), F64(png.down))
    == ((paper.width * scale).round(), (paper.height * scale).round())
  var coats = ""
  for figure in plan.figures() {
    coat = letter_for(png.color_at(pixel_on(scale, figure, -8.0, -21.0)))
    coats.add(coat)

    // A large poster's strokes are two pixels wide, so a dot can just miss. Five looks vote on it.
    looks = [(0.0, 0.0), (0.5, 0.0), (-0.5, 0.0), (0.0, 0.5), (0.0, -0.5)].map(((right, down)) => {
      digits = dots_on(coat, "{figure.number}", (x, y) => {
        png.color_at(pixel_on(scale, figure, x + right, y + down))
      })

      digits.map(dots => "{nearest_digit(dots)}").join("")
    })

    expect looks.sorted()[2] == "{figure.number}"
  }

  expect coats == coats_up_to(count, sign)
  for spare in count + 1..=min(count.ceil_div(sign.width) * sign.width, 1000) {
    at = plan.hanging.middle_of(spare)
    expect png.color_at((at.x * scale, at.y * scale)) == TestColor { r: 0x3a, g: 0x2f, b: 0x57 }
  }

  expect read_boasts(layout.placing_on_poster, (x, y) => png.color_at((x * scale, y * scale)))
      .join("|")
    == boasts.join("|")
}

test "a poster that's saved in a scramble is the same on a phone, and stepped back" {
  set_time_limit(120s)
  tab = open_paused("/")
  tab.click("Increase the pen's width")
  wait(200ms)
  first = save(tab)
  expect_a_poster(first, Sign(3, 4, 10), 36, [])
  tab.resize(390, 800, pixel_ratio: 3.0)
  expect save(tab) == first
  tab.click("Step back")
  expect save(tab) == first
}

test "Save waits for the first sheep to land, and leaves out one that's in the air" {
  set_time_limit(120s)
  tab = open_paused("/")
  for button in ["Amble", "Step back", "Start over"] { tab.click(button) }
  wait(1600ms)
  tab.press_in("Save", "enter")
  expect tally_of(tab) == 0 and tab.is_disabled("Save") and tab.is_focused("Save")
  wait_for_tally(tab, 1)
  expect tab.is_enabled("Save") and tab.downloads().is_empty()
  wait_for_tally(tab, 12)
  wait(800ms)
  expect_a_poster(save(tab), Sign(3, 4, 9), 12, ["Straight as a baguette!"])
}

test "the poster of a single sheep has one row, eight empty places and no boast" {
  set_time_limit(120s)
  tab = open_paused("/")
  for button in ["Amble", "Start over"] { tab.click(button) }
  wait_for_tally(tab, 1)
  file = save(tab)
  expect_a_poster(file, Sign(3, 4, 9), 1, [])
  png = Png(file.body)
  expect (file.name, png.across, png.down) == ("sheep-3-4-9.png", 1280, 537)
  plan = Poster(Night(Sign(3, 4, 9), head_start: 1))
  expect read_boards(plan.hanging.frames(), plan.figures()) == [[[1]]]
}

test "a dead heat's poster at dawn has both boasts, and every number up to 1000" {
  set_time_limit(240s)
  tab = open_paused("/?baker=5&barber=4&pen=20")
  stampede_for(tab, 66s)
  expect_a_poster(save(tab), Sign(5, 4, 20), 1000, [
    "Mine are straighter!",
    "Stop splitting hairs!",
  ])
}

test "skipping to dawn from an empty pen gives the same file as waiting" {
  set_time_limit(240s)
  tab = open_paused("/?baker=5&barber=4&pen=20")
  stampede_for(tab, 66s)
  waited = save(tab)
  tab.click("Start over")
  wait(400ms)
  expect tally_of(tab) == 0
  tab.click("To dawn")
  skipped = save(tab)
  expect skipped.name == "sheep-5-4-20.png" and skipped == waited
  sharpen(tab)
  wait(600ms)
  expect read_ribbons(tab) == ["Mine are straighter!", "Stop splitting hairs!"]
}

// Whether each stroke of these words has its paint, on a poster that's 1280 pixels wide.
fn is_lettered(png: Png, words: Str, y: F64, size: F64 = 1.0) -> Bool {
  stroke_starts(words, 0.0)
    .all(start => png.color_at((640.0 + size * start.x, y + size * start.y)).g > 120)
}

// Reads the digit between these words. `layout` only says how much room it takes.
fn digit_between(png: Png, before: Str, layout: Str, after: Str, baseline: F64) -> Int {
  words = before + layout + after
  expect is_lettered(png, words, baseline)
  middle = 640.0 + (width_of(before) - width_of(after)) / 2.0
  nearest_digit(sample_dots((x, y) => {
    png.color_at((middle + x - script.slant * y, baseline + y)).g > 90
  }))
}

test "the title and the three numbers are lettered on the poster" {
  set_time_limit(120s)
  png = Png(save(open_paused("/")).body)
  expect is_lettered(png, "Two Shopkeepers Count Sheep", 118.0, size: 1.9)
  expect digit_between(png, "The baker paints every ", "3", "rd", 200.0) == 3
  expect digit_between(png, "The barber paints every ", "4", "th", 250.0) == 4
  expect digit_between(png, "The pen is ", "9", " sheep wide", 300.0) == 9
}
