// Where the stars, the sea and the needle are in a frame, for both the text and the picture.
import extra/tui { Color }
import ./dyes { color, foam, starlight, thread_color }
import ./hoop { title_rows }
import ./ice { Spot }
import ./pose { surface_row }
import ./sampler { Sampler }
import ./sea { Cell }

// What may be sewn in one cell of the bare cloth. The last three are a thread as it drifts.
pub table Figure | character: Str {
  star           | "·"
  twinkle        | "+"
  running_stitch | "━"
  ripple         | "~"
  calm           | "─"
  bent_left      | "("
  twisted        | "s"
  bent_right     | ")"
}

pub data Mark { cell: Cell, figure: Figure, ink: Color }

// The stars and the sea, without whatever is behind the wood. A later mark hides an earlier one in
// the same cell, and the berg and the needle hide them all.
pub fn on_cloth(sampler: Sampler, has_few_colors: Bool) -> List<Mark> {
  var all = star_marks(sampler) + sea_marks(sampler, has_few_colors)
  all.retain(mark => sampler.hoop.is_cloth(mark.cell.0, mark.cell.1))
  all
}

// Where the stars are, in hundredths of the hoop's width and height.
const stars = [(20, 20), (27, 13), (35, 18), (40, 8), (58, 10), (66, 17), (71, 12), (81, 21)]

fn star_marks(sampler: Sampler) -> List<Mark> {
  size = sampler.hoop.size
  var sky = List<Mark>()
  for at, (across, down) in stars {
    figure: Figure = if (sampler.frame / 16 + at) % 3 == 0 { :twinkle } else { :star }
    cell = (2 * size * across / 100, title_rows + size * down / 100)
    sky.push(Mark { cell, figure, ink: color(starlight) })
  }

  sky
}

const drifting: [Figure; 4] = [:bent_left, :twisted, :bent_right, :twisted]

fn sea_marks(sampler: Sampler, has_few_colors: Bool) -> List<Mark> {
  surface = sampler.hoop.first_sea_row()
  swell = sampler.frame / 5
  var water = List<Mark>()
  for column in 0..2 * sampler.hoop.size {
    if (column - swell).floor_mod(3) != 0 {
      water.push(Mark { cell: (column, surface), figure: :running_stitch, ink: color(foam) })
    }
  }

  for thread in sampler.sea.threads {
    (column, row) = thread.cell()
    figure: Figure = if thread.has_joined() {
      if (column + 2 * row - swell).floor_mod(12) < 6 { :ripple } else { :calm }
    } else {
      drifting[(column + row + sampler.frame / 3).floor_mod(4)]
    }

    water.push(Mark { cell: (column, row), figure, ink: thread_color(thread, has_few_colors) })
  }

  water
}

// This is none unless the needle is on the cloth.
pub fn needle_cell(sampler: Sampler) -> Cell? {
  (column, row) = sampler.hoop.cell_of(Spot { x: sampler.needle_x(), y: surface_row })
  if sampler.hoop.is_cloth(column, row) { some((column, row)) } else { none }
}
