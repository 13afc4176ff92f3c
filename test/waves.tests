import ./sketches { sketch }

// A berg that loses a stitch of its seam, and then a plain one.
fn melting() -> List<Frame> { ["0xx", ".xx", ".x."].map(row => sketch(["", "0xx", row])) }

fn with_waves(counts: [Int]) -> List<Frame> {
  List.filled_by(3, at => Frame { ..melting()[at], waves: counts[at] })
}

expect lost_thread(with_waves([0, 0, 2])) == none
expect lost_thread(with_waves([0, 1, 1])) == "1 threads show in frame 2, and 2 stitches have melted"
expect lost_thread(with_waves([0, 2, 2])) == "2 threads show in frame 1, and 1 stitches have melted"

// The last frame has a hoop of one row, with two threads in it and a red seam in its key.
fn fault_in_colors(first: Str, second: Str) -> Text? {
  runs = [(first, "~"), (second, "─  "), ("255;60;48", "××")]
  row = runs.map(((color, marks)) => "\u{1b}[0;38;2;{color};48;2;10;20;42m{marks}").join("")
  miscolored_thread(1, melting(), "title\n{row}\ncaption")
}

test fault_in_colors {
  "175;82;98", "56;116;172"  => none
  "56;116;172", "56;116;172" => "0 threads of seam 1 show, and 1 melted"
  "175;174;83", "56;116;172" => "0 threads of seam 1 show, and 1 melted"
  "175;82;98", "0;0;0"       => "0 plain threads show, and 1 melted"
}
