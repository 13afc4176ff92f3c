// Signs samplers of many numbers and sizes with the built program, and compares each last frame
// with the unsigned one. An argument makes it sign that many times as many.
import io
import random
import ./frames { read_colors }
import ./pictures { wrong_picture }
import ./survey

// Each size, and how many numbers are drawn for it. The waves crowd the small hoops most.
const draws = [(21, 8), (22, 2), (23, 2), (24, 2), (26, 2), (33, 1)]

// Each of these has threads in the name's usual row, and the first two have ice two rows above it.
const crowded: List<(Int, Int, Text)> = [
  (21, 176, "IDA"),
  (21, 56, "MARY-JO O'NEIL JR."),
  (26, 7, "IDA"),
  (32, 2, "A                Z"),
]

const largest: (Int, Int, Text) = (50, 4294967295, "WWWWWWWWWWWWWWWWWW")

const characters = "ABCDEFGHIJKLMNOPQRSTUVWXYZ0123456789.,'-&"

const patience = 120s

type Cells = List<List<Char>>

// In color, every stitch of the berg is ×, so that none can be taken for a letter.
fn cells_of(frame: Str) -> Cells {
  frame.lines().map(line => read_colors(line).map(((mark, _)) => mark))
}

// An unsigned frame with the name written in, or none if there's no room for it.
fn signed_by_hand(size: Int, take cells: Cells, name: Str) -> Cells? {
  left = size - name.size.ceil_div(2)
  right = left + name.size
  for row in [size - 2, size - 3, size - 1] + List.filled_by(size - 4, up => size - 4 - up) {
    is_free = cells[row][left..right].all(mark => mark is ' ' | '·' | '+' | '━')
      and not cells[row][left - 1..=right].has('×')
    if not is_free { continue }
    for at, character in name.char_list() { cells[row][left + at] = character }
    return cells
  }

  none
}

fn report(size: Int, seed: Int, name: Str) -> Text? {
  picture = "signed-{100 * seed + size}"
  unsigned = survey.output(size, seed, ["--last", "--color"], patience)
  signed = survey.output(
    size,
    seed,
    ["--last", "--color", "--name={name}", "--picture", picture],
    patience,
  )
  fault = if signed_by_hand(size, cells_of(unsigned), name) == cells_of(signed) {
    try wrong_picture(size, signed.lines(), io.read("./{picture}"))
  } else {
    "the frame is\n{signed}"
  }

  "--seed {seed} --size {size} --name \"{name}\": {fault}"
}

fn any_name(edit rng: random.Rng) -> Text {
  List.filled_by(1 + rng.below(18), _ => "{Char(characters[rng.below(characters.size)])}").join("")
}

fn main() -> u8 {
  var rng = random.new(2), samplers = crowded + [largest]
  for size in survey.sizes(draws) {
    samplers.push((size, rng.below(1 << 32), any_name(edit rng)))
  }

  survey.judge(samplers, ((size, seed, name)) => report(size, seed, name))
}
