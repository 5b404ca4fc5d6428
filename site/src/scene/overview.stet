// What a visitor sees after stepping back. It's worked out from the night, and keeps nothing.
import ../rules/counts { Keeper }
import ../rules/motion { Point }
import ../rules/night { Night }
import ../rules/pen { Number, flock_size, narrowest, widest }
import ./figures { Figure, clambering_kick, with_blinks }
import ./flying { ribbon_strip }
import ./hanging { Area, Hanging }
import ./stage { Stage }

const border = 8.0

// In a scramble, each sheep is at an average of its places in the widths that the pen has just had.
// Those are all in the picture, so it can't leave.
pub data Layer { hanging: Hanging, share: F64 }

pub data Overview { stage: Stage, goal: Hanging, layers: List<Layer> }

pub fn Overview.new(stage: Stage, night: Night) -> Overview {
  claim result.goal.boards.width == night.heap.width and result.goal.boards.count == 1000

  room = Area {
    left: border,
    top: ribbon_strip,
    width: stage.width - 2.0 * border,
    height: stage.height - ribbon_strip - border,
  }

  var layers = List<Layer>()
  for width in narrowest..=widest {
    share = night.heap.share_of(width)
    if share > 0.0 {
      layers.push(Layer { hanging: Hanging(width, flock_size, room), share })
    }
  }

  Overview { stage, goal: Hanging(night.heap.width, flock_size, room), layers }
}

pub fn Overview.figures(self, night: Night) -> List<Figure> {
  // Each landed sheep is there once, in its coat, and no other is.
  claim result.size == night.landed_count()
  claim every i in 0..result.size {
    result[i].number == i + 1 and result[i].coat == night.counts.coat_of(i + 1)
  }

  claim every figure in result {
    if night.heap.is_settled() {
      figure.kick is none and identical(figure.at, @goal.middle_of(figure.number))
    }
  }

  List.filled_by(night.landed_count(), i => @figure_of(night, i + 1))
}

fn Overview.figure_of(self, night: Night, number: Number) -> Figure {
  lying = Figure {
    number,
    coat: night.coat_of(number),
    at: @goal.middle_of(number),
    width: @goal.sheep_width(),
    mood: with_blinks(:calm, number, night.heap.clock),
  }

  if night.heap.is_settled() { return lying }
  var at = Point {}, width = 0.0
  for layer in @layers {
    place = layer.hanging.middle_of(number)
    at = Point { x: at.x + layer.share * place.x, y: at.y + layer.share * place.y }
    width += layer.share * layer.hanging.sheep_width()
  }

  Figure { ..lying, at, width, mood: :startled, kick: clambering_kick(number, night.heap.clock) }
}

// The keepers are in the strip above the boards, with their ribbons between them.
pub fn portrait_at(keeper: Keeper, stage: Stage) -> Point {
  reach = if stage.is_upright { 214.0 } else { 360.0 }
  Point { x: stage.width / 2.0 + (if keeper == :baker { -reach } else { reach }), y: 56.0 }
}
