// The rules for how a printed berg floats and melts.
import ./frames { Frame, Square }

// Five seconds, at the usual speed.
pub const rest_frames = 60

// The stitch that went from one frame to the next, if that's all that happened to the berg and its
// seams. It may have shifted by a square, to stay in the middle and nine tenths under.
pub fn melted(before: Frame, after: Frame) -> Square? {
  if after.ice.size != before.ice.size - 1 { return none }
  for across in [0, -1, 1] {
    for down in [0, -1, 1] {
      gone = before.ice.filter_map(((x, y), seam) => {
        is_kept = after.ice.get((x + across, y + down)) is some(now) and now == seam
        if is_kept { none } else { some((x, y)) }
      })

      if gone is [square] { return square }
    }
  }

  none
}

// The count of stitches only changes when the berg isn't turning, and one goes that was underwater
// and touched the water. At least half of them are left.
pub fn wrong_melt(all: [Frame]) -> Text? {
  for number in 1..all.size {
    before = all[number - 1]
    after = all[number]
    if after.ice.size == before.ice.size { continue }
    (x, y) =
      melted(before, after) else return "frame {number} isn't the one before it less a stitch"

    if y < before.surface { return "a stitch melts in the air in frame {number}" }
    if not touches_water(before, x, y) { return "a dry stitch melts in frame {number}" }
    if after.ice.size < all[0].ice.size / 2 { return "over half has melted in frame {number}" }
  }

  none
}

// Water is any square that isn't ice, in the running stitch's row or below it.
fn touches_water(frame: Frame, x: Int, y: Int) -> Bool {
  [y - 1, y, y + 1].any(row => {
    row >= frame.surface and [x - 1, x, x + 1].any(column => not frame.ice.has((column, row)))
  })
}

// The berg is known to be at rest while it's sewn, just before a stitch melts, and at the end.
pub fn wrong_depth(all: [Frame]) -> Text? {
  for number, frame in all {
    is_at_rest = frame.caption.starts_with("It rests")
      or number == all.size - 1
      or all[number + 1].ice.size < frame.ice.size
    under = frame.ice.count(((_, y), _) => y >= frame.surface)
    if is_at_rest and not (85 * frame.ice.size <= 100 * under <= 95 * frame.ice.size) {
      return "the berg rests with {under} of {frame.ice.size} stitches under in frame {number}"
    }
  }

  none
}

// A berg that has gained a seam is balanced, so it stays as it is until the water starts again.
pub fn broken_rest(all: [Frame]) -> Text? {
  var start = 0
  for number, frame in all {
    if frame.seams.size > all[start].seams.size { start = number }
    if number < start + rest_frames and frame.ice.keys() != all[start].ice.keys() {
      return "the berg doesn't keep still in frame {number}"
    }
  }

  none
}
