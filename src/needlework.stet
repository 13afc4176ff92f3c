// Paints cloth, thread, wood and metal, all lit from the top left.
import math { pi }
import vectors { vec2, vec3 }
import ./canvas { Canvas, Coat, Paint, Point, black, coverage, white }

const toward_light: Point = vec2(-0.6, -0.8)

// The brightness of plain cloth whose threads are this many pixels wide. It averages about 1.
pub fn weave(at: Point, pitch: F64) -> F64 {
  (x, y) = (at.x / pitch, at.y / pitch)
  is_warp = fraction((x.floor() + y.floor()) / 2.0) == 0.0
  (across, along) = if is_warp { (x, y) } else { (y, x) }
  0.62 + 0.4 * hump(fraction(across)) + 0.16 * hump(fraction(along))
}

fn fraction(number: F64) -> F64 { number - number.floor() }

// Rises from 0 to 1 and falls again, as its argument goes from 0 to 1.
fn hump(share: F64) -> F64 { 4.0 * share * (1.0 - share) }

// The brightness of a rod, from -1 at one side to 1 at the other. It's 1 along the middle.
fn roundness(side: F64) -> F64 { 1.0 - 0.34 * min(side * side, 1.0) }

// Where a point is, as seen from the nearest point of a path.
data Bearing { distance: F64, along: F64, side: F64 }

fn bearing(path: [Point], at: Point) -> Bearing {
  var nearest = Bearing { distance: F64.infinity(), along: 0.0, side: 0.0 }, passed = 0.0
  for end in 1..path.size {
    (step, offset) = (path[end] - path[end - 1], at - path[end - 1])
    (length, heading) = (step.length(), step.normalize_or_zero())
    along = offset.dot(heading).clamp(0.0, length)
    distance = (offset - heading * along).length()
    if distance < nearest.distance {
      nearest = Bearing { distance, along: passed + along, side: heading.cross(offset) }
    }

    passed += length
  }

  nearest
}

// Paints something that follows a path, over the shadow that it casts.
fn lay(edit canvas: Canvas, path: [Point], radius: F64, coat_at: fn(Bearing) -> Coat) {
  var from = path[0], to = path[0]
  for point in path {
    from = vec2(min(from.x, point.x), min(from.y, point.y))
    to = vec2(max(to.x, point.x), max(to.y, point.y))
  }

  reach = vec2(radius + 3.0, radius + 3.0)
  canvas.paint(from - reach, to + reach, at => {
    (black, 0.4 * coverage(bearing(path, at + toward_light).distance - radius, blur: 3.0))
  })

  canvas.paint(from - reach, to + reach, at => coat_at(bearing(path, at)))
}

// Lays a twisted strand of thread along a path.
pub fn strand(edit canvas: Canvas, path: [Point], radius: F64, dye: Paint) {
  lay(edit canvas, path, radius, place => {
    twist = (1.3 * (place.along + 1.5 * place.side)).sin()
    shaded = dye * roundness(place.distance / radius) * (1.0 + 0.06 * twist)
    (shaded.mix(white, 0.07 * max(twist, 0.0)), coverage(place.distance - radius))
  })
}

const steel: Paint = vec3(176.0, 184.0, 198.0)

// Paints a needle whose point is in the cloth, with the end of its thread through its eye.
pub fn needle(edit canvas: Canvas, point: Point, dye: Paint) {
  (heading, length) = (vec2(0.6, -0.8), 54.0)
  eye = point + heading * (length - 7.0)
  tail = List.filled_by(9, step => {
    share = F64(step) / 8.0
    eye + vec2(-30.0 * share, 9.0 * share - 7.0 * (pi * share).sin())
  })

  strand(edit canvas, tail, 1.3, dye)
  lay(edit canvas, [point, point + heading * length], 2.6, place => {
    radius = min(0.5 + place.along / 9.0, 1.5 + place.along / 45.0)
    is_eye = (place.along - length + 6.0).abs() < 4.5 and place.distance < 1.0
    paint = if is_eye { dye * 0.6 } else { steel * (1.0 - 0.45 * place.side / radius) }
    (paint, coverage(place.distance - radius))
  })
}

// Paints a ring of bent wood between two radii.
pub fn ring(edit canvas: Canvas, center: Point, inner: F64, outer: F64, wood: Paint) {
  (middle, half_width) = ((inner + outer) / 2.0, (outer - inner) / 2.0)
  reach = vec2(outer + 1.0, outer + 1.0)
  canvas.paint(center - reach, center + reach, at => {
    offset = at - center
    radius = offset.length()
    cover = coverage((radius - middle).abs() - half_width)
    if cover == 0.0 { return (wood, 0.0) }
    (side, angle) = ((radius - middle) / half_width, offset.y.atan2(offset.x))
    grain =
      (1.9 * radius + 2.5 * (3.0 * angle).sin() + 1.2 * (8.0 * angle + radius / 3.0).sin()).sin()
    lit = side * offset.dot(toward_light) / radius
    (wood * (1.0 - 0.26 * side.powi(4) + 0.13 * lit + 0.04 * grain), cover)
  })
}

const brass: Paint = vec3(214.0, 176.0, 84.0)

// Paints a piece of turned brass that lies on its side, with grooves around it if it's a screw.
pub fn brass_piece(edit canvas: Canvas, center: Point, half: Point, is_grooved: Bool) {
  reach = half + vec2(5.0, 5.0)
  canvas.paint(center - reach, center + reach, at => {
    (black, 0.3 * coverage(outside_box(at - center + toward_light * 2.0, half), blur: 4.0))
  })

  canvas.paint(center - reach, center + reach, at => {
    offset = at - center
    side = offset.y / half.y
    groove = if is_grooved { 0.16 * (pi * (offset.x + 0.3 * offset.y) / 1.7).sin() } else { 0.0 }
    glint = max(1.0 - 3.5 * (side + 0.4).abs(), 0.0)
    paint = (brass * (roundness(side) - 0.12 * side + groove)).mix(white, 0.55 * glint)
    (paint, coverage(outside_box(offset, half)))
  })
}

// How far a point is outside a box with rounded corners, whose center is at the origin.
fn outside_box(at: Point, half: Point) -> F64 {
  corner = 2.5
  beyond = at.map(F64.abs) - half + vec2(corner, corner)
  beyond.map(length => max(length, 0.0)).length() - corner
}
