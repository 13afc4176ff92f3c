import ./sketches { sketch }

fn whole() -> Frame { sketch([".x.", "xxx", "xxx", "xxx"]) }

fn fault_after(rows: [Str]) -> Text? { wrong_melt([whole(), sketch(rows)]) }

test fault_after {
  [".x.", "xxx", "xxx", ".xx"]     => none
  ["..x.", ".xxx", ".xxx", "..xx"] => none
  ["...", "xxx", "xxx", "xxx"]     => "a stitch melts in the air in frame 1"
  [".x.", "xxx", "x.x", "xxx"]     => "a dry stitch melts in frame 1"
  [".x.", "xxx", "xxx", ".x."]     => "frame 1 isn't the one before it less a stitch"
  ["xx.", "xxx", "xxx", "xxx"]     => "frame 1 isn't the one before it less a stitch"
  ["x..", "xxx", "xxx", ".xx"]     => "frame 1 isn't the one before it less a stitch"
  [".x.", "xx0", "xxx", ".xx"]     => "frame 1 isn't the one before it less a stitch"
}

// The first is open only to the sky, and the second meets the water at a corner.
expect wrong_melt([sketch(["", "xxx", "xxx"]), sketch(["", "x.x", "xxx"])])
  == "a dry stitch melts in frame 1"

expect wrong_melt([sketch(["", "xxx", "xx."]), sketch(["", "x.x", "xx."])]) == none

expect wrong_melt(["xxxx", "xxx", "xx", "x"].map(row => sketch(["", row])))
  == "over half has melted in frame 3"

expect wrong_depth([whole()]) == none
expect wrong_depth([sketch(["xx.", "xxx", "xxx", "xxx"])]) is not none
expect wrong_depth([sketch(["...", "xxx", "xxx", "xxx"])]) is not none

expect broken_rest(List.filled(59, whole()) + [sketch(["x"])]) is not none
expect broken_rest(List.filled(60, whole()) + [sketch(["x"])]) == none
