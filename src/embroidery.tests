import /test/pictures { wrong_picture }
import /test/pixels { Pixels, read_png }
import ./ice { nearest }
import ./png
import ./signature { Name }
import ./text_frame

fn file_of(sampler: Sampler) -> List<u8> { png.encode(paint(sampler)) }

fn fault_in(sampler: Sampler, file: [u8]) -> Text? {
  frame = text_frame.lines(sampler, :true_color)
  wrong_picture(sampler.hoop.size, frame.map(line => line[..]), file)
}

test "in every mood, a picture has just what its printed frame has, in the same colors" {
  set_time_limit(240s)
  var sampler = Sampler(Hoop { size: each(21, 22) }, 1), moods = Set<Text>()
  while not sampler.is_finished() {
    sampler.advance()
    if sampler.berg.seams.size > 1 and moods.add(sampler.mood().name) {
      expect fault_in(sampler, file_of(sampler)) == none
    }
  }

  expect moods.size == 7
}

test "wet ice is as pale as it is in the frame, and not as it is a second later" {
  set_time_limit(120s)
  var sampler = Sampler(Hoop { size: 21 }, 1)
  while sampler.berg.seams.size < 2 { sampler.advance() }
  wet = file_of(sampler)
  expect fault_in(sampler, wet) == none
  expect sampler.berg.ice.stitches.any(spot => 0.0 < sampler.paleness(spot) < 0.8)
  for _ in 0..10 { sampler.advance() }
  expect fault_in(sampler, wet) is some(fault) and fault.starts_with("no cross")
}

test "the needle is there as it crosses the cloth, with the seam sewn only behind it" {
  set_time_limit(120s)
  var sampler = Sampler(Hoop { size: 21 }, 1)
  for frame in [3, 4, 12, 20, 36, 38] {
    while sampler.frame < frame { sampler.advance() }
    expect fault_in(sampler, file_of(sampler)) == none
  }
}

test "the longest title fits under the smallest hoop, with a gap after each character" {
  set_time_limit(120s)
  pixels = read_png(file_of(Sampler(Hoop { size: 21 }, 4294967295))) else never
  for (top, bottom, text) in [(530, 595, "IcebergSampler"), (595, 660, "No.4294967295,size21")] {
    var is_inked = List.filled_by(pixels.width, x => {
      List.filled_by(bottom - top, y => pixels.at(x, top + y)).any(pixel => pixel.x < 100.0)
    })

    expect not is_inked[..40].has(true) and not is_inked.last_items(40).has(true)
    is_inked.dedup()
    expect is_inked.count(has_ink => has_ink) == text.size
  }
}

// Which pixels of a cell are in a light thread, given its middle.
fn lit(pixels: Pixels, middle: Point) -> List<Bool> {
  (x, y) = (nearest(middle.x) - 5, nearest(middle.y) - 10)
  List.filled_by(200, at => pixels.at(x + at % 10, y + at / 10).x > 128.0)
}

// Reads a row of a picture, by the character that each cell looks most like.
fn read_back(pixels: Pixels, left: Int, row: Int, length: Int) -> Text {
  models = " ABCDEFGHIJKLMNOPQRSTUVWXYZ0123456789.,'-&".char_list().map(character => {
    var canvas = Canvas(30, 40, _ => black)
    lettering.sew_small(edit canvas, character, vec2(15.0, 20.0), vec3(214.0, 204.0, 160.0))
    (character, lit(read_png(png.encode(canvas)) else never, vec2(15.0, 20.0)))
  })

  List
    .filled_by(length, column => {
      seen = lit(pixels, middle_of_cell((left + column, row)))
      (character, _) = models.min_by(((_, model)) => {
        List.filled_by(200, at => seen[at] != model[at]).count(differs => differs)
      }) else never

      "{character}"
    })
    .join("")
}

test "a name can be read in the last frame's picture, where it's printed, in the sea or the sky" {
  set_time_limit(240s)
  var sampler = Sampler(Hoop { size: 21 }, 1)
  sampler.skip_to_rest(6)

  // In the sky, the space falls on a star.
  for (name, row) in [
    ("ABCDEFGHIJKLMNOPQR", 18),
    ("STUVWXYZ0123456789", 18),
    ("O'NEIL-JO,&B 0.", 3),
  ] {
    sampler.sign(Signature { name: Name(name), column: 12, row })
    file = file_of(sampler)
    expect fault_in(sampler, file) == none
    expect read_back(read_png(file) else never, 12, row, name.size) == name
  }
}
