// Pixels to paint on. Places are in pixels from the top left corner, so y grows downward.
import vectors { Vec2, Vec3, vec2, vec3 }

pub type Point = Vec2<F64>

// Red, green and blue, from 0 to 255.
pub type Paint = Vec3<F64>

// Some paint, and how much it hides of what's under it, from 0 to 1.
pub type Coat = (Paint, F64)

pub const black: Paint = vec3(0.0, 0.0, 0.0)
pub const white: Paint = vec3(255.0, 255.0, 255.0)

pub type Canvas {
  pub readonly width: Int,
  pub readonly height: Int,
  // Red, green and blue for each pixel, row by row.
  pub readonly levels: List<u8>,
}

// A canvas on which each pixel has the paint that `paint_at` gives for its center.
pub fn Canvas.new(width: Int, height: Int, paint_at: fn(Point) -> Paint) -> Canvas {
  var levels = List<u8>()
  for y in 0..height {
    for x in 0..width { levels.extend(levels_of(paint_at(center_of(x, y)))) }
  }

  Canvas { width, height, levels }
}

// Gives a coat to each pixel between a top left and a bottom right corner, which are on the canvas.
pub fn Canvas.paint(edit self, from: Point, to: Point, coat_at: fn(Point) -> Coat) {
  require 0.0 <= from.x, to.x < F64(@width), 0.0 <= from.y, to.y < F64(@height)

  for y in pixel_of(from.y)..=pixel_of(to.y) {
    for x in pixel_of(from.x)..=pixel_of(to.x) {
      (paint, cover) = coat_at(center_of(x, y))
      if cover <= 0.0 { continue }
      at = 3 * (y * @width + x)
      under = vec3(F64(@levels[at]), F64(@levels[at + 1]), F64(@levels[at + 2]))
      for channel, level in levels_of(under.mix(paint, cover)) { @levels[at + channel] = level }
    }
  }
}

// How much of a pixel a shape covers, given how far outside the shape's edge its center is. The
// edge is blurred over this many pixels.
pub fn coverage(distance: F64, blur: F64 = 1.0) -> F64 { (0.5 - distance / blur).clamp(0.0, 1.0) }

fn center_of(x: Int, y: Int) -> Point { vec2(F64(x) + 0.5, F64(y) + 0.5) }

fn pixel_of(place: F64) -> Int { place.floor().to_int() else panic("a place is out of range") }

// A highlight may be brighter than a pixel can show.
fn levels_of(paint: Paint) -> [u8; 3] { [level_of(paint.x), level_of(paint.y), level_of(paint.z)] }

fn level_of(light: F64) -> u8 { u8((light + 0.5).to_int_clamped(0, 255)) }
