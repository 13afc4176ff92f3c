// The embroidery hoop and the bare cloth in it. A square of the cloth is two columns wide and one
// row tall, which is about square on a terminal.
import extra/tui { Color, Frame, Style }
import ./ice { Spot, nearest }

// The hoop's height in rows. Any smaller, and there are too few stitches for six seams. Any larger,
// and the melt takes several seconds to plan.
pub type HoopSize = Int where 21 <= it <= 50

pub data Hoop { size: HoopSize }

// A frame has this many rows above the hoop, for the title and the clasp.
pub const title_rows = 1

const rim = 0.9  // The width of the wood, in squares.

const sky = Color.rgb(48, 58, 96)
const sea = Color.rgb(10, 20, 42)
const lit_wood = Color.rgb(220, 180, 116)
const shaded_wood = Color.rgb(178, 142, 82)
const brass = Color.rgb(226, 196, 110)

fn Hoop.inner_radius(self) -> F64 { F64(@size) / 2.0 - rim }

// The radius of the largest berg that has room to roll.
pub fn Hoop.berg_radius(self) -> F64 { 0.83 * @inner_radius() }

// The frame's row for the sea's surface. It's placed so that the berg's center is at the hoop's.
pub fn Hoop.first_sea_row(self) -> Int {
  title_rows + nearest(F64(@size) / 2.0 - 0.58 * @berg_radius())
}

// The column and row of a square's left half.
pub fn Hoop.cell_of(self, square: Spot) -> (Int, Int) {
  (@size - 1 + 2 * square.x, @first_sea_row() - 1 - square.y)
}

// Whether all of a square is on the cloth, clear of the wood.
pub fn Hoop.holds(self, square: Spot) -> Bool {
  (column, row) = @cell_of(square)
  @is_cloth(column, row) and @is_cloth(column + 1, row)
}

pub fn Hoop.is_cloth(self, column: Int, row: Int) -> Bool {
  [0, 1].all(half => @distance(column, row, half) < @inner_radius())
}

pub fn Hoop.cloth_color(self, row: Int) -> Color {
  if row < @first_sea_row() { sky } else { sea }
}

// How far the upper (0) or lower (1) half of a cell is from the hoop's center, in squares.
fn Hoop.distance(self, column: Int, row: Int, half: Int) -> F64 {
  across = F64(column - @size) + 0.5
  down = F64(2 * (row - title_rows) + half - @size) + 0.5
  (across * across + down * down).sqrt() / 2.0
}

// Draws the wood in half blocks, which make a rounder ring than whole cells would.
pub fn Hoop.draw(self, edit frame: Frame) {
  for row in title_rows..title_rows + @size {
    for column in 0..2 * @size {
      wood = if column + 2 * row < 2 * @size + 8 { lit_wood } else { shaded_wood }
      distances = [@distance(column, row, 0), @distance(column, row, 1)]
      is_wood = distances.map(distance => @inner_radius() <= distance < F64(@size) / 2.0)
      has_cloth = distances.any(distance => distance < @inner_radius())
      background = if has_cloth { @cloth_color(row) } else { :usual }
      frame.put(column, row, block(is_wood[0], is_wood[1]), Style { color: wood, background })
    }
  }

  frame.put(@size - 4, title_rows - 1, "╾─█══█─┨", Style { color: brass })
}

table block(upper: Bool, lower: Bool) -> Str {
  true  | true  => "█"
  true  | false => "▀"
  false | true  => "▄"
  false | false => " "
}
