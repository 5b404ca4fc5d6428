// What the page knows, and the ways in which a visitor can change it.
import ./rules/night { Night }
import ./rules/pattern { Sign }
import ./scene/shot { Shot }
import ./scene/stage { Stage }

// The page opens on a few rows, so that there's a pattern to see at once.
const opening_rows = 4
const usual_sign = Sign(3, 4, 9)

pub var night = Night(usual_sign, head_start: opening_rows * usual_sign.width)
pub var stage = Stage(1280.0, 660.0)

pub live shot = Shot(@stage, @night)

pub fn advance(ms: u16) { @night.advance(ms, :trot) }

pub fn resize(across: F64, down: F64) { @stage = Stage(across, down) }
