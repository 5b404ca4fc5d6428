// The paints that more than one picture uses.
import ../rules/counts { Keeper }

pub const ink = "#221a33"
pub const cream = "#fff5de"
pub const red = "#dd3b36"
pub const blue = "#2f6fdc"
pub const gold = "#f7bf2a"
pub const lamplight = "#ffd98a"
pub const wood = "#b98554"
pub const dark_wood = "#6d452d"

pub table paint_of(keeper: Keeper) -> Str {
  :baker  => red
  :barber => blue
}

pub table shade_of(keeper: Keeper) -> Str {
  :baker  => "#8c1f2b"
  :barber => "#1b3d8f"
}

pub table wall_of(keeper: Keeper) -> Str {
  :baker  => "#d9a58b"
  :barber => "#93aec6"
}
