import ./sketches { sketch }

// A block with a long seam near one side and a short one near an end.
const lying = [
  "xxxxxxxxxxxxxx",
  "00000000000100",
  "xxxxxxxxxxx1xx",
  "xxxxxxxxxxx1xx",
  "xxxxxxxxxxx1xx",
  "xxxxxxxxxxx1xx",
  "xxxxxxxxxxx1xx",
]

// What's wrong, if the block loses a corner and is then drawn like this.
fn fault_in_turn(rows: [Str]) -> Text? {
  var whole = sketch(lying)
  whole.ice[(0, 7)] = none
  slipped_seam([whole, sketch(lying), sketch(rows)].map(frame => Frame { ..frame, caption: "" }))
}

// The block on its end, with a row repeated on each side of the short seam.
fn standing(row: Str) -> List<Str> { List.filled(11, row) + ["111111x"] + List.filled(2, row) }

const slipped = "the seams don't turn with the ice in frame 2"

expect fault_in_turn(standing("xxxxx0x")) == none
expect fault_in_turn(standing("xxxx0xx")) == none
expect fault_in_turn(standing("xxx0xxx")) == slipped
expect fault_in_turn(standing("x0xxxxx")) == slipped

expect fault_in_turn(standing("xxxx00x"))
  == "the seams go from [13, 6] to [26, 6] stitches in frame 2"

// A whole rest, in which a bare block becomes this.
fn fault_in_sewing(rows: [Str]) -> Text? {
  bare = Frame { ..sketch(["xxx", "xxx", "xxx"]), seams: [0] }
  wrong_sewing([bare] + List.filled(59, sketch(rows)))
}

expect fault_in_sewing(["xxx", "000", "xxx"]) == none
expect fault_in_sewing(["xxx", "00x", "xxx"]) == "seam 1 isn't sewn along the surface"
expect fault_in_sewing(["xxx", "000", "0xx"]) == "seam 1 isn't sewn along the surface"

// A whole rest, in which a second seam is sewn over this row at the surface.
fn fault_in_covering(surface: Str) -> Text? {
  before = sketch(["xxxxx0", surface, "0xxxxx"])
  after = sketch(["xxxxx0", "111111", "0xxxxx"])
  wrong_sewing([Frame { ..before, seams: before.seams + [0] }] + List.filled(59, after))
}

expect fault_in_covering("x000xx") == none
expect fault_in_covering("x0000x") == "seam 2 covers 4 stitches of seam 1"
