// The floating berg. Other modules can only take a stitch from it or let time pass, so nothing but
// its own balance can turn it.
import ./buoyancy { trim }
import ./ice { Ice, Spot, neighbors }
import ./pose { Pose, is_underwater, shows_nine_tenths }
import ./seam { Seam, on_top }

// In each tick, the spin gains this many radians for each radius of arm, and keeps this share of
// what it had.
const leverage = 0.25
const glide = 0.96

// The water's drag holds the berg still against an arm and a spin that are smaller than these.
const least_arm = 0.001
const least_spin = 0.003

// The picture follows the berg in steps of this many radians, so that its outline doesn't shimmer.
const least_visible_turn = 0.05

// A berg that leans by no more than this many radians is still resting on its last waterline.
pub const greatest_lean = 0.4

// A viewer is told of a roll once the berg has tilted by more than this many radians.
const least_rolling_tilt = 0.5

// Nobody waits longer than this many ticks for a berg to rest. The drag seldom needs half of them.
pub const longest_sway = 1000

pub type Berg {
  pub readonly ice: Ice,
  pub readonly angle: F64 = 0.0,
  pub readonly spin: F64 = 0.0,
  pub readonly is_at_rest: Bool = false,
  pub readonly seams: List<Seam> = [],  // The oldest comes first.
  pub readonly shown_angle: F64 = 0.0,
}
  claim if @is_at_rest { is_balanced(@ice, @angle) and @spin == 0.0 }
  claim if @is_at_rest {
    @seams.last() is some(seam) and not ((@angle - seam.angle).abs() > 0.4)
  }

  // The picture is never more than three degrees from the way that the berg floats.
  claim not ((@angle - @shown_angle).abs() > 0.05)

spec fn twist(ice: Ice, angle: F64) -> F64 { trim(ice, angle).arm }

spec fn is_balanced(ice: Ice, angle: F64) -> Bool { twist(ice, angle).abs() < 0.001 }

// Puts ice in the water upright. It may have to sway before it comes to rest.
pub fn Berg.new(take ice: Ice) -> Berg { Berg { ice } }

pub fn Berg.pose(self) -> Pose {
  claim identical(result.angle, @shown_angle)
  claim shows_nine_tenths(result, @ice)

  Pose(@ice, @shown_angle)
}

// The squares of the cloth that it covers.
pub fn Berg.squares(self) -> List<Spot> {
  pose = @pose()
  @ice.stitches.map(stitch => pose.on_cloth(stitch))
}

// Which seam shows on a square of the cloth, once they've all been sewn.
pub fn Berg.seam_at(self, pose: Pose, square: Spot) -> Int? { on_top(@seams, pose, square) }

// Lets one tick of time pass. If the berg comes to rest in a new position, it gains a seam.
pub fn Berg.sway(edit self) {
  claim identical(@ice, old @ice)
  claim (old @seams).size <= @seams.size <= (old @seams).size + 1
  claim identical(@seams[..(old @seams).size], (old @seams)[..])
  claim @is_at_rest or @seams.size == (old @seams).size
  claim if @seams.size > (old @seams).size { identical(@seams[@seams.size - 1], Seam(@pose())) }
  claim if old @is_at_rest { identical(self, old self) }
  claim if old @spin == 0.0 and is_balanced(@ice, old @angle) {
    @is_at_rest and identical(@angle, old @angle)
  }

  // It turns by its spin, which only the drag and the twist can change.
  claim if @is_at_rest {
    identical(@angle, old @angle)
  } else {
    identical(@spin, 0.96 * old @spin + 0.25 * twist(@ice, old @angle))
      and identical(@angle, old @angle + @spin)
  }

  // It never sets off, speeds up or turns back, unless it's twisted that way.
  claim if @spin > 0.0 and @spin > old @spin { twist(@ice, old @angle) > 0.0 }
  claim if @spin < 0.0 and @spin < old @spin { twist(@ice, old @angle) < 0.0 }

  // The picture only ever turns to catch up with the berg.
  claim identical(@shown_angle, old @shown_angle) or identical(@shown_angle, @angle)

  if @is_at_rest { return }
  arm = trim(@ice, @angle).arm
  if arm.abs() < least_arm and @spin.abs() < least_spin {
    if is_new_position(@seams, @angle) {
      @shown_angle = @angle
      @seams.push(Seam(Pose(@ice, @angle)))
    }

    @spin = 0.0
    @is_at_rest = true
    return
  }

  @spin = glide * @spin + leverage * arm
  @angle += @spin
  if (@angle - @shown_angle).abs() > least_visible_turn { @shown_angle = @angle }
}

fn is_new_position(seams: [Seam], angle: F64) -> Bool {
  latest = seams.last() else return true
  (angle - latest.angle).abs() > greatest_lean
}

// How far the berg has turned from its latest waterline, in radians.
pub fn Berg.tilt(self) -> F64 {
  latest = @seams.last() else panic("a berg that has rested has a seam")
  (@angle - latest.angle).abs()
}

pub fn Berg.is_going_over(self) -> Bool { @tilt() > least_rolling_tilt }

// Lets time pass until the berg is at rest, or has had longest_sway ticks to get there.
pub fn Berg.settle(edit self) {
  claim terminates
  claim if (old @seams).is_empty() { @seams.size == Int(@is_at_rest) }

  for _ in 0..longest_sway {
    if @is_at_rest { return }
    @sway()
  }
}

// The loose stitches that are drawn underwater. Some may be open only to the sky, and no finished
// plan melts those. Even so, don't merge this with wet_underside. The search starts by choosing
// from these, and would otherwise give kept titles other samplers.
pub fn Berg.underside(self) -> List<Spot> {
  pose = @pose()
  @ice.stitches.keys().filter(stitch => is_within_reach(@ice, pose, stitch))
}

fn is_within_reach(ice: Ice, pose: Pose, stitch: Spot) -> Bool {
  ice.is_loose(stitch) and is_underwater(pose.on_cloth(stitch))
}

// The stitches of the underside that the water touches.
pub fn Berg.wet_underside(self) -> List<Spot> {
  claim every stitch in result { touches_water(self, stitch) }

  (pose, covered) = (@pose(), Set.of(@squares()))
  @underside().filter(stitch => is_wet(pose.on_cloth(stitch), covered))
}

fn is_wet(square: Spot, covered: Set<Spot>) -> Bool {
  claim if result { has_water_beside(square, covered) }

  neighbors(square).any(other => is_underwater(other) and not covered.has(other))
}

// Whether a stitch is drawn with water at a side or a corner.
pub spec fn touches_water(berg: Berg, stitch: Spot) -> Bool {
  has_water_beside(berg.pose().on_cloth(stitch), Set.of(berg.squares()))
}

// Water is any square that isn't ice, in the surface's row or below it.
spec fn has_water_beside(square: Spot, covered: Set<Spot>) -> Bool {
  any water: Spot {
    (water.x - square.x).abs() <= 1
      and (water.y - square.y).abs() <= 1
      and water.y < 0
      and not covered.has(water)
  }
}

// Melts one stitch of a resting berg's underside.
pub fn Berg.unpick(edit self, stitch: Spot) {
  require @is_at_rest, is_within_reach(@ice, @pose(), stitch)
  claim @ice.stitches.size == (old @ice).stitches.size - 1
  claim every spot: Spot {
    @ice.stitches.has(spot) == ((old @ice).stitches.has(spot) and spot != stitch)
  }

  claim identical(@angle, old @angle) and @spin == 0.0
  claim identical(@shown_angle, old @shown_angle) and identical(@seams, old @seams)

  @is_at_rest = false
  @ice.remove(stitch)
}

// These name the berg that each change leaves, for claims that compare two runs.
pub fn Berg.swayed(self) -> Berg {
  var next = copy self
  next.sway()
  next
}

pub fn Berg.without(self, stitch: Spot) -> Berg {
  var next = copy self
  next.unpick(stitch)
  next
}
