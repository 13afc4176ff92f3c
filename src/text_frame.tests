import ./hoop { Hoop }
import ./ice { Spot }
import ./pose { surface_row }
import ./signing

fn played(frames: Int) -> Sampler {
  var sampler = Sampler(Hoop { size: 21 }, 1)
  while sampler.frame < frames and sampler.mood() != :finished { sampler.advance() }
  sampler
}

// The plain frame without its title or its key.
fn cloth(sampler: Sampler) -> List<Text> {
  lines(sampler, :plain)[1..].map(line => line.char_list().first_items(42).map(c => "{c}").join(""))
}

fn stitches_of(mark: Str, rows: [Text]) -> Int { rows.sum(row => row.count(mark)) }

test "a new berg is white above the running stitch and blue beneath, with no seam yet" {
  sampler = played(0)
  rows = cloth(sampler)
  surface = rows.find_where(row => row.contains("━━ ")) else never
  white = stitches_of("XX", rows[..surface])
  blue = stitches_of("××", rows[surface..])
  expect white + blue == sampler.berg.ice.stitches.size
  expect 7 <= 100 * white / (white + blue) <= 13
}

test "the needle sews the first seam along the surface, from left to right" {
  half_sewn = cloth(played(20)).first_where(row => row.contains("@@")) else never
  expect half_sewn.contains("@@/××")
  sewn = cloth(played(50)).filter(row => row.contains("@@"))
  expect sewn.size == 1
  expect sewn[0].contains("━") and not sewn[0].contains("×")
}

test "the last frame shows every seam, each in a color and a symbol of its own" {
  sampler = played(9999)
  rows = cloth(sampler)
  colored = lines(sampler, :true_color).join("\n")
  for floss in Floss.all {
    expect stitches_of(floss.symbol, rows) >= 3
    expect colored.contains("38;2;{floss.dye.0};{floss.dye.1};{floss.dye.2}")
  }

  expect Set.of(Floss.all.map(floss => floss.dye)).size == sampler.berg.seams.size
  expect Set.of(Floss.all.map(floss => "{floss.symbol}")).size == sampler.berg.seams.size
  expect stitches_of("~", rows) > 10
}

test "dry ice is stitched in white, and wet ice in blue" {
  sampler = played(0)
  pose = sampler.berg.pose()
  for stitch in sampler.berg.ice.stitches {
    square = pose.on_cloth(stitch)
    :rgb(red, _, blue) = ice_style(sampler, stitch, square).color else never
    expect blue > 200 and (if square.y >= 0 { red > 240 } else { red < 80 })
  }
}

test "a seam that has been sewn stays in sight as the berg turns" {
  set_time_limit(120s)
  var sampler = Sampler(Hoop { size: 21 }, 24)
  while not sampler.is_finished() {
    sampler.advance()
    rows = cloth(sampler)
    sewn = sampler.berg.seams.size - if sampler.needle_x() < 10 { 1 } else { 0 }
    for floss in Floss.all[..sewn] { expect stitches_of(floss.symbol, rows) >= 3 }
  }
}

test "once the needle has passed, each stitch is printed with the seam that the planner counted" {
  set_time_limit(120s)
  var sampler = Sampler(Hoop { size: 21 }, 3)
  while not sampler.is_finished() {
    sampler.advance()
    if sampler.needle_x() < 10 { continue }
    cells = lines(sampler, :plain).map(line => line.char_list())
    pose = sampler.berg.pose()
    for square in sampler.berg.ice.stitches.map(stitch => pose.on_cloth(stitch)) {
      (column, row) = sampler.hoop.cell_of(square)
      mark = "{cells[row][column]}{cells[row][column + 1]}"
      expect Floss.all.find_where(floss => floss.symbol == mark)
        == sampler.berg.seam_at(pose, square)
    }
  }
}

// The escape codes of each cell's style, row by row.
fn styles(sampler: Sampler, palette: ColorSupport) -> List<List<Text>> {
  lines(sampler, palette).map(line => {
    var cells = List<Text>()
    for run in line.split_text("\u{1b}[") {
      (codes, marks) = run.cut('m')
      cells.grow_by((marks else run).char_count(), if marks is none { "0" } else { "{codes}" })
    }

    cells
  })
}

test "in 16 colors, violet isn't the ice's blue, and flame isn't poppy's red" {
  key = styles(played(9999), :ansi16).filter_map(row => row.get(44))
  expect key.size == 6
  expect key[Int(Floss.violet)] != "0;1;94"
  expect key[Int(Floss.flame)] != key[Int(Floss.poppy)]
}

// The color of a style's text. Many terminals show a bold one of the first eight as its bright
// twin.
fn ink(codes: Str) -> Text {
  match codes.split(';').list()[..] {
    ["0", "1", "38", ..] => ink("0;{codes[4..]}")
    ["0", "1", basic, ..] => "9{basic[1..]}"
    ["0", "38", "5", number, ..] => "5;{number}"
    ["0", "38", "2", red, green, blue, ..] => "2;{red};{green};{blue}"
    ["0", basic, ..] => "{basic}"
    else => panic("a stitch or a thread has no color")
  }
}

// The cell of each stitch and thread that shows, and the seam that it belongs to.
fn yarn(sampler: Sampler) -> Map<(Int, Int), Int?> {
  var cells = Map.of(sampler.sea.threads, thread => (thread.cell(), thread.seam))
  pose = sampler.berg.pose()
  for square in sampler.berg.squares() {
    (column, row) = sampler.hoop.cell_of(square)
    for half in 0..2 { cells[(column + half, row)] = sampler.seam_at(pose, square) }
  }

  needle = sampler.hoop.cell_of(Spot { x: sampler.needle_x(), y: surface_row })
  cells.retain((cell, _) => cell != needle and sampler.hoop.is_cloth(cell.0, cell.1))
  cells
}

test "on any color terminal, no seam or its threads shares a color with another, or with the ice" {
  set_time_limit(120s)
  palette = each(ColorSupport.ansi16, ColorSupport.ansi256, ColorSupport.true_color)
  var sampler = played(0), owners = Map<Text, Int?>()
  while not sampler.is_finished() {
    sampler.advance()
    if sampler.frame % 5 != 0 { continue }
    cells = styles(sampler, palette)
    for (column, row), seam in yarn(sampler) {
      shown = ink(cells[row][column])
      owner = owners.get_or_insert(shown, seam)
      expect (shown, owner) == (shown, seam)
    }
  }

  expect Set.of(owners.values()).size == Floss.all.size + 1
}

// Otherwise white ice would vanish on a terminal whose own background is white.
test "on any color terminal, every stitch and thread has cloth behind it" {
  palette = each(ColorSupport.ansi16, ColorSupport.ansi256, ColorSupport.true_color)
  sampler = played(9999)
  cells = styles(sampler, palette)
  for (column, row), _ in yarn(sampler) {
    expect cells[row][column].contains(";48;") or cells[row][column].ends_with(";40")
  }
}

test "on any color terminal, a name is in the stars' color, on the same cloth as the waves" {
  set_time_limit(120s)
  var sampler = played(9999)
  signing.sign(edit sampler, "IDA")
  signed = sampler.signature_showing() else never
  star = marks.on_cloth(sampler, has_few_colors: false).first_where(mark => mark.figure == :star)
    else never
  for palette in [ColorSupport.ansi16, ColorSupport.ansi256, ColorSupport.true_color] {
    cells = styles(sampler, palette)
    ((star_column, star_row), (wave_column, wave_row)) = (star.cell, sampler.sea.threads[0].cell())
    for codes in cells[signed.row][signed.column..signed.column + 3] {
      expect ink(codes) == ink(cells[star_row][star_column])
      expect codes.last_bytes(3) == cells[wave_row][wave_column].last_bytes(3)
    }
  }
}
