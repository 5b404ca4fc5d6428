// Paints the poster on a canvas of its own.
import browser
import ../rules/captions { ordinal }
import ../rules/counts { Keeper }
import ../rules/pattern { Sign }
import ../scene/boasts { boast_of }
import ../scene/poses { pose_of }
import ../scene/poster { Poster, paper_middle, placing_on_poster, portrait_on_poster }
import ./bedrooms { paint_portrait }
import ./brush { Brush, rectangle }
import ./colors { cream, gold, ink, shade_of }
import ./lettering { Inks, script, write }
import ./overview { paint_boards }
import ./ribbons { paint_boast }
import ./sheep { paint_sheep }
import ./sky { paint_sky }

pub fn paint_poster(sheet: Poster) -> HTMLCanvasElement {
  (night, paper, scale) = (sheet.night, sheet.paper, sheet.scale)
  canvas = document.create_element("canvas")
  canvas.width = (paper.width * scale).round()
  canvas.height = (paper.height * scale).round()
  context = canvas.get_context("2d", alpha: false) else panic("a new canvas has a 2D context")
  context.scale(scale, scale)
  brush = Brush { context, density: scale }

  paint_sky(brush, night, paper)
  brush.line(ink, 28.0, rectangle(0.0, 0.0, paper.width, paper.height))
  brush.line(gold, 3.0, rectangle(14.0, 14.0, paper.width - 28.0, paper.height - 28.0))
  brush.at(paper_middle, 0.0, () => paint_heading(brush, night.sign()))
  for keeper in Keeper.all {
    (portrait, pose) = (portrait_on_poster(keeper), pose_of(night, [], keeper))
    brush.at(portrait.at.x, portrait.at.y, scale: portrait.size, () => {
      paint_portrait(brush, keeper, pose, 0.0)
    })

    boast = boast_of(night, keeper) else continue
    placing = placing_on_poster(boast)
    brush.at(placing.at.x, placing.at.y, scale: placing.size, () => paint_boast(brush, boast))
  }

  paint_boards(brush, sheet.hanging)

  // The sheep's stamps are sharpest at the size that they're copied at.
  fine_brush = Brush { context, density: sheet.hanging.scale * scale }
  for figure in reverse sheet.figures() { paint_sheep(fine_brush, figure) }
  canvas
}

fn paint_heading(brush: Brush, sign: Sign) {
  brush.at(0.0, 118.0, scale: 1.9, () => {
    inks = Inks { face: gold, streak: cream, shadow: shade_of(:baker) }
    write(brush, "Two Shopkeepers Count Sheep", script, inks)
  })

  paint_line(brush, 200.0, "#ffb3a6", "The baker paints every {ordinal(sign.counts.baker)}")
  paint_line(brush, 250.0, "#b0d0ff", "The barber paints every {ordinal(sign.counts.barber)}")
  paint_line(brush, 300.0, cream, "The pen is {sign.width} sheep wide")
}

fn paint_line(brush: Brush, y: F64, color: Str, words: Str) {
  brush.at(0.0, y, () => write(brush, words, script, Inks {
    face: color,
    streak: cream,
    shadow: ink,
  }))
}
