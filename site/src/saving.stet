// Downloads the sign as a poster.
import browser
import ./paint/poster { paint_poster }
import ./scene/poster as layout { Poster }
import ./state

// Each press has its own poster, of the night as it was then.
pub action save_sign() {
  overlap if running

  sheet = Poster(state.night)
  png = await paint_poster(sheet).blob("image/png") else panic("the browser couldn't make a PNG")
  Files.download(File([png], sheet.file_name(), type: "image/png"))
}
