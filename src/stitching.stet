// The berg's stitches in one frame, as they'd be sewn on real cloth.
import ./ice { Spot }
import ./pose { is_underwater, stitches_never_collide }
import ./sampler { Sampler }

// The thread of a stitch: white for ice in the air, blue for ice underwater, or else a seam's.
pub type Yarn = white | blue | seam(Int)

// `spot` is where it is in the ice.
pub data Stitch { spot: Spot, yarn: Yarn }

// The berg's stitches, by their squares of the cloth.
pub fn stitches(sampler: Sampler) -> Map<Spot, Stitch> {
  // Every stitch of the berg is there, and nothing else is.
  claim every spot in sampler.berg.ice.stitches {
    result.get(sampler.berg.pose().on_cloth(spot)) is some(stitch) and stitch.spot == spot
  }

  claim every square, stitch in result {
    sampler.berg.ice.stitches.has(stitch.spot)
      and sampler.berg.pose().on_cloth(stitch.spot) == square
  }

  // Each is in the thread that the frame shows there.
  claim every square, stitch in result {
    seam = sampler.seam_at(sampler.berg.pose(), square)
    match stitch.yarn {
      :white => seam is none and square.y >= 0
      :blue => seam is none and square.y < 0
      :seam(number) => seam == number
    }
  }

  pose = sampler.berg.pose()
  var sewn = Map<Spot, Stitch>()
  for spot in sampler.berg.ice.stitches {
    invariant every place, stitch in sewn {
      pose.on_cloth(stitch.spot) returns _ and pose.on_cloth(stitch.spot) == place
    }

    square = pose.on_cloth(spot)
    yarn: Yarn = match sampler.seam_at(pose, square) {
      some(seam) => :seam(seam)
      none => if is_underwater(square) { :blue } else { :white }
    }

    // So this takes no other stitch's place.
    prove if sewn.get(square) is some(other) { other.spot == spot } by {
      if sewn.get(square) is some(other) { stitches_never_collide(pose, other.spot, spot) }
    }

    sewn[square] = Stitch { spot, yarn }
  }

  sewn
}
