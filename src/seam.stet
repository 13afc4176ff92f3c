// An old waterline. It's a straight line in the ice's own coordinates, so it turns with the ice,
// and shows wherever there's still ice along it.
import vectors { Vec2 }
import ./ice { Spot }
import ./pose { Pose, surface_row }

pub type Seam { pub readonly angle: F64, up: Vec2<F64>, level: F64 }

// The seam that the sea's surface would leave on ice in this pose.
pub fn Seam.new(pose: Pose) -> Seam {
  up = pose.up
  Seam { angle: pose.angle, up, level: pose.in_ice(Spot { x: 0, y: surface_row }).dot(up) }
}

// How far a point of the ice stood above this waterline.
pub fn Seam.height_of(self, point: Vec2<F64>) -> F64 { point.dot(@up) - @level }

// Whether the seam runs through a square of the cloth. A steep seam takes one square in each row,
// and a shallow one takes one in each column, so it's always thin and unbroken.
pub fn Seam.crosses(self, pose: Pose, square: Spot) -> Bool {
  // These are the sine and the cosine of the seam's slant.
  half_width = max(pose.up.cross(@up).abs(), pose.up.dot(@up).abs()) / 2.0
  -half_width <= @height_of(pose.in_ice(square)) < half_width
}

// Which seam shows on a square, given the oldest first. Where seams cross, the later one is on top.
pub fn on_top(seams: [Seam], pose: Pose, square: Spot) -> Int? {
  claim if result is some(top) { 0 <= top < seams.size and seams[top].crosses(pose, square) }

  // Only a later seam can hide one.
  claim every at, seam in seams {
    if seam.crosses(pose, square) { result is some(top) and top >= at }
  }

  seams.find_last_where(seam => seam.crosses(pose, square))
}
