// The colors of the threads, which the text frame, the chart and the picture share.
import extra/tui { Color, Style }
import ./ice { Spot, nearest }
import ./pose { is_underwater }
import ./sampler { Sampler }
import ./sea { Thread }

pub type Dye = (u8, u8, u8)

// The seams' threads, in the order that they're used. With few colors or none, each is shown by its
// symbol, as on a cross-stitch chart. Of 16 colors, the nearest to its dye may be the ice's or
// another seam's, so each names its own.
pub table Floss | dye: Dye        | symbol: Str | of_sixteen: u8 {
  poppy         | (255, 60, 48)   | "@@"        | 9
  gold          | (255, 212, 24)  | "##"        | 11
  mint          | (64, 232, 160)  | "OO"        | 10
  violet        | (184, 120, 255) | "%%"        | 5
  flame         | (255, 140, 40)  | "$$"        | 3
  rose          | (255, 140, 208) | "&&"        | 13
}

pub const snow: Dye = (250, 253, 255)
const wet_ice: Dye = (64, 140, 250)
const deep_ice: Dye = (36, 76, 208)
const deep_ground: Dye = (12, 28, 112)
pub const starlight: Dye = (214, 204, 160)
pub const foam: Dye = (150, 215, 240)
const wave: Dye = (56, 116, 172)
pub const shadow: Dye = (6, 12, 40)

fn mix(from: Dye, to: Dye, share: F64) -> Dye {
  (blend(from.0, to.0, share), blend(from.1, to.1, share), blend(from.2, to.2, share))
}

fn blend(from: u8, to: u8, share: F64) -> u8 {
  u8(nearest(F64(from) + (F64(to) - F64(from)) * share))
}

pub fn color(dye: Dye) -> Color { :rgb(dye.0, dye.1, dye.2) }

// A stitch is a bright cross on a darker ground of the same dye.
pub fn stitched(dye: Dye, ground: F64) -> Style {
  Style { color: color(dye), background: color(mix(shadow, dye, ground)), bold: true }
}

// The water tints a thread that has joined the waves, if there are enough colors for that.
pub fn thread_color(thread: Thread, has_few_colors: Bool) -> Color {
  seam = thread.seam else return color(if thread.has_joined() { wave } else { foam })
  floss = Floss.all[seam]
  if has_few_colors { return :numbered(floss.of_sixteen) }
  color(if thread.has_joined() { mix(wave, floss.dye, 0.6) } else { floss.dye })
}

pub fn ice_style(sampler: Sampler, stitch: Spot, square: Spot) -> Style {
  // Each stitch keeps a tone of its own, so that the ice can be seen to turn.
  (x, y) = (stitch.x, stitch.y)
  grain = F64((7 * x * x + 3 * y * y + x * y + y).floor_mod(5)) / 100.0
  if not is_underwater(square) {
    paleness = sampler.paleness(stitch)
    return stitched(mix(wet_ice, snow, paleness), 0.55 + 0.2 * paleness + grain)
  }

  dye = mix(wet_ice, deep_ice, F64(-square.y) / F64(sampler.hoop.size))
  Style { color: color(dye), background: color(mix(deep_ground, dye, 4.0 * grain)), bold: true }
}
