// Writes the berg out as a counted chart, for someone to stitch.
import ./dyes { Floss }
import ./ice { Spot }
import ./pose { surface_row }
import ./sampler { Rest, Sampler }
import ./stitching { Stitch, Yarn }

// Lines rule off this many rows and columns at a time.
const block = 10

// `corner` is the square of the cloth at the top left.
type Grid { corner: Spot, width: Int, rows: List<List<Yarn?>> }

fn Grid.new(stitches: Map<Spot, Stitch>) -> Grid {
  require not stitches.is_empty()

  // Every stitch is inside it, and each of its squares has the thread that's there, if any is.
  claim every square, _ in stitches {
    0 <= square.x - result.corner.x < result.width
      and 0 <= result.corner.y - square.y < result.rows.size
  }

  claim every down, row in result.rows {
    row.size == result.width and every across, yarn in row {
      yarn == stitches.get(Spot { x: result.corner.x + across, y: result.corner.y - down })?.yarn
    }
  }

  // No smaller rectangle would do, since a stitch touches each side.
  claim stitches.keys().any(square => square.x == result.corner.x)
  claim stitches.keys().any(square => square.x == result.corner.x + result.width - 1)
  claim stitches.keys().any(square => square.y == result.corner.y)
  claim stitches.keys().any(square => square.y == result.corner.y - result.rows.size + 1)

  (left, right) = extremes(stitches.keys().map(square => square.x))
  (bottom, top) = extremes(stitches.keys().map(square => square.y))
  width = right - left + 1
  rows = List.filled_by(top - bottom + 1, down => {
    List.filled_by(width, across => stitches.get(Spot { x: left + across, y: top - down })?.yarn)
  })

  Grid { corner: Spot { x: left, y: top }, width, rows }
}

fn extremes(places: [Int]) -> (Int, Int) {
  require not places.is_empty()

  (places.min() else never, places.max() else never)
}

pub fn lines(sampler: Sampler, rest: Rest) -> List<Text> {
  grid = Grid(stitching.stitches(sampler))
  (width, height) = (grid.width, grid.rows.size)
  on_cloth = "{centimeters(width)} by {centimeters(height)} cm on 14-count cloth"
  heading: List<Text> = [
    "Iceberg Sampler No. {sampler.seed}, size {sampler.hoop.size}, rest {rest}",
    "{width} by {height} stitches, {on_cloth}",
  ]

  [heading, grid.ruled(), grid.key()].join([""])
}

fn centimeters(stitches: Size) -> Text {
  length = millimeters(stitches)
  "{length / 10}.{length % 10}"
}

fn millimeters(stitches: Size) -> Int {
  // It's the nearest, with halves up, at 14 stitches to 25.4 mm.
  claim 14 * (10 * result - 5) <= 254 * stitches < 14 * (10 * result + 5)

  (254 * stitches + 70) / 140
}

// The symbols, with their lines, their numbers and the marks at the middle.
fn Grid.ruled(self) -> List<Text> {
  var numbers = ""
  for column in block..=@width by block { put_over(edit numbers, column, "{column}") }

  rule = "   +{@rows[0].chunks(block).map(part => "-".repeat(2 * part.size + 1)).join("+")}+"
  var ruled: List<Text> = [numbers]
  for down, row in @rows {
    if down % block == 0 { ruled.push(rule) }
    bare = if @corner.y - down == surface_row { "~" } else { "." }
    symbols = row.map(square => if square is some(yarn) { symbol(yarn) } else { bare })
    squares = symbols.chunks(block).map(part => part.join(" ")).join(" | ")
    arrow = if down + 1 == middle(@rows.size) { " <" } else { "" }
    ruled.push("{"{down + 1}".pad_start(2)} | {squares} |{arrow}")
  }

  var arrow = ""
  put_over(edit arrow, middle(@width), "^")
  ruled + [rule, arrow]
}

// Rows and columns are numbered from 1. Of two middles, this is the first.
fn middle(count: Int) -> Int { (count + 1) / 2 }

// Adds a label to a line, so that it ends in line with a column's symbols.
fn put_over(edit line: Text, column: Int, label: Str) {
  end = 4 + 2 * column + 2 * ((column - 1) / block)
  line.add(label.pad_start(end - line.size))
}

fn Grid.key(self) -> List<Text> {
  sewn = @rows.flat_map(row => row.filter_map(square => square))
  yarns = [Yarn.white, :blue] + Floss.all.map(floss => Yarn.seam(Int(floss)))
  counted = yarns.filter(yarn => sewn.has(yarn)).map(yarn => {
    key_line(symbol(yarn), name(yarn), sewn.count(other => other == yarn))
  })

  counted + [key_line(" ", "in all", sewn.size)]
}

fn key_line(mark: Str, label: Str, count: Int) -> Text {
  "{mark} {label.pad_end(6)}{"{count}".pad_start(5)}"
}

fn symbol(yarn: Yarn) -> Str {
  match yarn {
    :white => "X"
    :blue => "/"
    :seam(seam) => Floss.all[seam].symbol[..1]
  }
}

fn name(yarn: Yarn) -> Str {
  match yarn {
    :white => "white"
    :blue => "blue"
    :seam(seam) => Floss.all[seam].name
  }
}
