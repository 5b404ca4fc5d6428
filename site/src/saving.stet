// Downloads the sign as a poster.
import browser
import ./paint/poster { paint_poster }
import ./scene/poster as layout { Poster }
import ./state

// When the latest poster had been painted, by the clock that times the frames.
pub var busy_until = 0.0

pub fn save_sign() {
  sheet = Poster(state.night)
  name = sheet.file_name()
  paint_poster(sheet).to_blob(png => download(png, name), type: "image/png")
  @busy_until = window.performance.now()
}

fn download(png: Blob?, name: Str) {
  picture = png else panic("the browser couldn't make a PNG")
  Files.download(File([picture], name, type: "image/png"))
}
