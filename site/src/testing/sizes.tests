// The sizes that the tests try, in the page's pixels. A window is the whole of the browser's, and
// is for a test that opens the page. A stage is fitted to the canvas alone, and is for a test that
// doesn't. Each list's name ends in the kind that it holds.
import ../scene/stage { Stage }

pub type WindowSize = (Int, Int)
pub type CanvasSide = Int where 100 <= it <= 4000

// A window, and the canvas that the page has in it. A test in app.tests holds the two together.
pub table Screen | window: WindowSize | canvas: (F64, F64) {
  low_laptop     | (1366, 650)        | (1366.0, 526.0)
  laptop         | (1280, 800)        | (1280.0, 676.0)
  phone          | (390, 800)         | (390.0, 532.0)
  small_phone    | (375, 600)         | (375.0, 332.0)
  phone_on_side  | (800, 380)         | (512.0, 380.0)
}

pub fn Screen.stage(self) -> Stage { Stage(@canvas.0, @canvas.1) }

// Phones and a tablet, where a touch screen makes the buttons larger.
pub const touch_windows: List<WindowSize> = [
  (320, 568), (390, 800), (480, 320), (667, 375), (720, 360), (800, 380), (768, 1024),
]

// The last four are a low laptop's, at 200% to 500% zoom.
pub const mouse_windows: List<WindowSize> = [
  (960, 1040), (1366, 650), (720, 160), (683, 325), (455, 217), (341, 162), (273, 130),
]

// The page fits the first two. In the next two the board scrolls, and in the rest the page does.
pub const scrolling_windows: List<WindowSize> = [
  (1366, 650), (390, 800), (683, 300), (546, 260), (455, 217), (341, 162), (320, 568),
]

// This is for a test that any stage would do for.
pub const plain_stage = Stage(1280.0, 660.0)

pub const assorted_stages: List<Stage> = [plain_stage, Stage(390.0, 560.0), Stage(2560.0, 700.0)]

// The two laptops, and others that leave more sky beside the pen or less.
pub const laptop_stages: List<Stage> = [
  Screen.low_laptop.stage(),
  Screen.laptop.stage(),
  Stage(1440.0, 666.0),
  Stage(1536.0, 606.0),
  Stage(1920.0, 830.0),
  Stage(2560.0, 700.0),
]

// These are in windows of 960 by 1040 and 864 by 990.
pub const tall_stages: List<Stage> = [Stage(960.0, 901.0), Stage(864.0, 778.0)]

// A stage depends on a canvas's shape alone. These run from the widest to the tallest, and include
// those at which the layout changes.
pub const wide_to_tall_stages: List<Stage> = [
  Stage(4000.0, 620.0), Stage(1400.0, 620.0), Stage(1340.0, 620.0), Stage(1280.0, 620.0),
  Stage(1280.0, 850.0), Stage(1280.0, 1113.0), Stage(781.0, 680.0), Stage(700.0, 680.0),
  Stage(620.0, 680.0), Stage(540.0, 680.0), Stage(540.0, 1200.0), Stage(540.0, 6000.0),
]

// Those on which the ribbons are checked.
pub const ribbon_stages = laptop_stages + wide_to_tall_stages

pub type RibbonStageIndex = Int where 0 <= it < ribbon_stages.size
