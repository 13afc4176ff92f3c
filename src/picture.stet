// Draws one frame of a sampler as lines of text.
import colors { ColorSupport }
import extra/tui { Color, Frame, Style }
import ./ice { Spot, nearest }
import ./pose { surface_row }
import ./sampler { Mood, Sampler }
import ./sea { Cell, Thread }
import ./signature { Signature }

// What the picture needs besides the hoop: a row above it for the title, and a key on its right.
pub const title_rows = 1
pub const key_columns = 12

const cross = "××"

pub type Dye = (u8, u8, u8)

// The seams' threads, in the order that they're used. With few colors or none, each is shown by its
// symbol, as on a cross-stitch chart. Of 16 colors, the nearest to its dye may be the ice's or
// another seam's, so each names its own.
pub table Floss | dye: Dye        | symbol: Str | of_sixteen: u8 {
  poppy         | (255, 60, 48)   | "@@"        | 9
  gold          | (255, 212, 24)  | "##"        | 11
  mint          | (64, 232, 160)  | "OO"        | 10
  violet        | (184, 120, 255) | "%%"        | 5
  flame         | (255, 140, 40)  | "$$"        | 3
  rose          | (255, 140, 208) | "&&"        | 13
}

const snow: Dye = (250, 253, 255)
const wet_ice: Dye = (64, 140, 250)
const deep_ice: Dye = (36, 76, 208)
const deep_ground: Dye = (12, 28, 112)
pub const starlight: Dye = (214, 204, 160)
const foam: Dye = (150, 215, 240)
const wave: Dye = (56, 116, 172)
const shadow: Dye = (6, 12, 40)

fn mix(from: Dye, to: Dye, share: F64) -> Dye {
  (blend(from.0, to.0, share), blend(from.1, to.1, share), blend(from.2, to.2, share))
}

fn blend(from: u8, to: u8, share: F64) -> u8 {
  u8(nearest(F64(from) + (F64(to) - F64(from)) * share))
}

pub fn color(dye: Dye) -> Color { :rgb(dye.0, dye.1, dye.2) }

// A stitch is a bright cross on a darker ground of the same dye.
fn stitched(dye: Dye, ground: F64) -> Style {
  Style { color: color(dye), background: color(mix(shadow, dye, ground)), bold: true }
}

pub table caption(mood: Mood) -> Str {
  :resting  => "It rests, and the sea sews a seam."
  :melting  => "The water unpicks it, stitch by stitch."
  :leaning  => "It leans."
  :thinking => "It thinks about it."
  :rolling  => "Over it goes!"
  :dripping => "Up comes a wet blue belly."
  :finished => "Every way it has ever floated. Yours to keep."
}

pub fn lines(sampler: Sampler, palette: ColorSupport, signature: Signature? = none) -> List<Text> {
  size = sampler.hoop.size
  is_chart = palette is not (:ansi256 | :true_color)
  var frame = Frame.new((2 * size + key_columns, title_rows + size))
  sampler.hoop.draw(edit frame)
  draw_marks(edit frame, sampler, is_chart)
  if signature is some(signed) and sampler.is_finished() {
    style = Style { color: color(starlight), background: sampler.hoop.cloth_color(signed.row) }
    frame.put(signed.column, signed.row, signed.name, style)
  }

  draw_berg(edit frame, sampler, is_chart)
  draw_labels(edit frame, sampler, is_chart)
  var rows = frame.runs()

  // In 16 colors, the cloth and the ice would be the same blue, so the cloth is black.
  if is_chart {
    for edit runs in rows {
      for edit run in runs {
        if run.style.background != :usual { run.style.background = :black }
      }
    }
  }

  rows.map(runs => tui.format_runs(runs, palette))
}

// What may be sewn in one cell of the bare cloth. The last three are a thread as it drifts.
pub table Figure | character: Str {
  star           | "·"
  twinkle        | "+"
  running_stitch | "━"
  ripple         | "~"
  calm           | "─"
  bent_left      | "("
  twisted        | "s"
  bent_right     | ")"
}

pub data Mark { cell: Cell, figure: Figure, ink: Color }

// The stars and the sea, without whatever is behind the wood. A later mark hides an earlier one in
// the same cell, and the berg and the needle hide them all.
pub fn marks(sampler: Sampler, is_chart: Bool) -> List<Mark> {
  var all = star_marks(sampler) + sea_marks(sampler, is_chart)
  all.retain(mark => sampler.hoop.is_cloth(mark.cell.0, mark.cell.1))
  all
}

fn draw_marks(edit frame: Frame, sampler: Sampler, is_chart: Bool) {
  for mark in marks(sampler, is_chart) {
    (column, row) = mark.cell
    style = Style { color: mark.ink, background: sampler.hoop.cloth_color(row) }
    frame.put(column, row, mark.figure.character, style)
  }
}

// Where the stars are, in hundredths of the hoop's width and height.
const stars = [(20, 20), (27, 13), (35, 18), (40, 8), (58, 10), (66, 17), (71, 12), (81, 21)]

fn star_marks(sampler: Sampler) -> List<Mark> {
  size = sampler.hoop.size
  var sky = List<Mark>()
  for at, (across, down) in stars {
    figure: Figure = if (sampler.frame / 16 + at) % 3 == 0 { :twinkle } else { :star }
    cell = (2 * size * across / 100, title_rows + size * down / 100)
    sky.push(Mark { cell, figure, ink: color(starlight) })
  }

  sky
}

const drifting: [Figure; 4] = [:bent_left, :twisted, :bent_right, :twisted]

fn sea_marks(sampler: Sampler, is_chart: Bool) -> List<Mark> {
  (_, surface) = sampler.hoop.cell_of(Spot { x: 0, y: surface_row })
  swell = sampler.frame / 5
  var water = List<Mark>()
  for column in 0..2 * sampler.hoop.size {
    if (column - swell).floor_mod(3) != 0 {
      water.push(Mark { cell: (column, surface), figure: :running_stitch, ink: color(foam) })
    }
  }

  for thread in sampler.sea.threads {
    (column, row) = thread.cell()
    figure: Figure = if thread.has_joined() {
      if (column + 2 * row - swell).floor_mod(12) < 6 { :ripple } else { :calm }
    } else {
      drifting[(column + row + sampler.frame / 3).floor_mod(4)]
    }

    water.push(Mark { cell: (column, row), figure, ink: thread_color(thread, is_chart) })
  }

  water
}

// The water tints a thread that has joined the waves, if there are enough colors for that.
fn thread_color(thread: Thread, is_chart: Bool) -> Color {
  seam = thread.seam else return color(if thread.has_joined() { wave } else { foam })
  floss = Floss.all[seam]
  if is_chart { return :numbered(floss.of_sixteen) }
  color(if thread.has_joined() { mix(wave, floss.dye, 0.6) } else { floss.dye })
}

fn draw_berg(edit frame: Frame, sampler: Sampler, is_chart: Bool) {
  berg = sampler.berg
  pose = berg.pose()
  for stitch in berg.ice.stitches {
    square = pose.on_cloth(stitch)
    (column, row) = sampler.hoop.cell_of(square)
    if sampler.seam_at(pose, square) is some(seam) {
      draw_seam_stitch(edit frame, column, row, Floss.all[seam], is_chart)
    } else {
      paleness = sampler.paleness(stitch)
      mark = if square.y < 0 or not is_chart { cross } else if paleness < 1.0 { "xx" } else { "XX" }
      frame.put(column, row, mark, ice_style(sampler, stitch, square))
    }
  }

  if needle_cell(sampler) is some((column, row)) {
    frame.put(column, row, "/", Style { color: color(snow), background: color(shadow), bold: true })
  }
}

// This is none unless the needle is on the cloth.
pub fn needle_cell(sampler: Sampler) -> Cell? {
  (column, row) = sampler.hoop.cell_of(Spot { x: sampler.needle_x(), y: surface_row })
  if sampler.hoop.is_cloth(column, row) { some((column, row)) } else { none }
}

fn draw_seam_stitch(edit frame: Frame, column: Int, row: Int, floss: Floss, is_chart: Bool) {
  if is_chart {
    // It isn't bold, since many terminals would brighten violet to rose, and flame to gold.
    frame.put(column, row, floss.symbol, Style {
      color: :numbered(floss.of_sixteen),
      background: :black,
    })
  } else {
    frame.put(column, row, cross, stitched(floss.dye, 0.68))
  }
}

pub fn ice_style(sampler: Sampler, stitch: Spot, square: Spot) -> Style {
  // Each stitch keeps a tone of its own, so that the ice can be seen to turn.
  (x, y) = (stitch.x, stitch.y)
  grain = F64((7 * x * x + 3 * y * y + x * y + y).floor_mod(5)) / 100.0
  if square.y >= 0 {
    paleness = sampler.paleness(stitch)
    return stitched(mix(wet_ice, snow, paleness), 0.55 + 0.2 * paleness + grain)
  }

  dye = mix(wet_ice, deep_ice, F64(-square.y) / F64(sampler.hoop.size))
  Style { color: color(dye), background: color(mix(deep_ground, dye, 4.0 * grain)), bold: true }
}

// The words to the left of the clasp, and those to its right.
pub fn title(sampler: Sampler) -> (Text, Text) {
  ("Iceberg Sampler", "No. {sampler.seed}, size {sampler.hoop.size}")
}

fn draw_labels(edit frame: Frame, sampler: Sampler, is_chart: Bool) {
  size = sampler.hoop.size
  (name, number) = title(sampler)
  frame.put(size - 21, 0, name, Style { bold: true })
  frame.put(size + 6, 0, number, Style {})
  for at, floss in Floss.all[..sampler.berg.seams.size] {
    row = title_rows + size / 2 - 5 + 2 * at
    draw_seam_stitch(edit frame, 2 * size + 2, row, floss, is_chart)
    frame.put(2 * size + 5, row, floss.name, Style {})
  }
}
