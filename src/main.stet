import cli
import colors { ColorSupport }
import io
import terminal
import ./chart
import ./embroidery
import ./hoop { Hoop, HoopSize }
import ./in_place { InPlace }
import ./in_turn { InTurn }
import ./keepsake
import ./late_report
import ./player { Display }
import ./png
import ./sampler { Rest, Sampler, last_rest }
import ./signature { name_rule, read_name }
import ./signing
import ./text_frame
import ./window { is_too_small, largest_hoop, measure, room_needed }

type Speed = Int where 1 <= it <= 1000

// An iceberg in cross-stitch melts and rolls over, keeping every old waterline as a seam.
data Options {
  seed: u32?,          // which sampler to stitch (default: any)
  size: HoopSize?,     // the hoop's height in rows (default: as large as fits)
  speed: Speed = 12,   // frames a second on a terminal
  last: Bool,          // print only the last frame
  rest: Rest?,         // print only the frame that ends this rest
  chart: Bool,         // print a counted chart of that rest, or else of the last
  picture: cli.File?,  // save the frame that it ends on as a PNG, in a new file
  name: cli.AnyText?,  // sign the last frame with a name of up to 18 characters
  color: Bool,         // use full color, even in a file or a pipe
} where not (last and rest is not none), "--rest can't be used with --last"

Options is cli.Cli {
  seed as "--seed N",
  size as "--size ROWS",
  speed as "--speed FPS",
  rest as "--rest N",
  picture as "--picture FILE",
  name as "--name TEXT"
}

// The one rest to print, or none if the sampler is to be played.
fn Options.chosen_rest(self) -> Rest? {
  @rest else if @last or @chart { last_rest } else { none }
}

// The hoop for a file or a pipe, which is the largest that fits in 80 columns.
const usual_size = 34

// Every frame is either printed in turn, or drawn where a claim keeps it out of a small window.
claim never uses text_frame.lines except [in_turn.print_frame, InPlace.draw]
claim never uses in_turn.print_frame except [InTurn.show, print_rest]

// Only `save_new` can leave a file, and it never replaces one. The other save is just a trial.
claim never uses files except [files.read, io.save_with, io.save_new]

fn main() -> u8 {
  claim io.save_with never returned _
  claim io.save_new.calls.size <= 1

  // A run that has saved a picture ends with 0.
  claim if keepsake.save returned _ { result == 0 }

  options = cli.read<Options>("iceberg") catch e { return cli.report(e) }
  name = if options.name is some(typed) { read_name(typed.text()) } else { none }
  if options.name is not none and name is none {
    return cli.report(cli.invalid("iceberg", "--name must be {name_rule}"))
  }

  window = measure()
  largest = if window is some((columns, rows)) { largest_hoop(columns, rows) } else { usual_size }

  size = options.size else largest else 21
  palette = terminal.palette(:output)
  is_in_place = window is not none and palette != :plain and options.chosen_rest() is none
  if is_in_place and is_too_small(window, size) {
    (columns, rows) = room_needed(size)
    return io.report(
      2,
      "iceberg: the hoop needs a terminal of {columns} columns and {rows} rows, or --last",
    )
  }

  if options.picture is some(file) {
    keepsake.check(file.path()) catch e { return io.report(1, "iceberg: {e}") }
  }

  var sampler = Sampler(Hoop { size }, options.seed else u32(Random.below(10_000))) catch _ {
    return io.report(1, "iceberg: no berg would roll five times, so try another --seed")
  }

  if name is some(letters) {
    signing.sign(edit sampler, letters) catch _ {
      return io.report(1, "iceberg: the berg leaves no room for that --name, so try a shorter one")
    }
  }

  display = Display {
    palette: if options.color { :true_color } else { palette },
    is_in_place,
    frame_time: if Terminal.is_terminal(:output) { 1s / options.speed } else { 0s },
  }

  if options.chosen_rest() is some(rest) {
    sampler.skip_to_rest(rest)
    print_rest(sampler, rest, options.chart, display.palette)
  } else {
    frame_shown = player.run(sampler, display) catch e { return io.report(1, "iceberg: {e}") }

    // The player may have gone on to a frame that there was never room for.
    if options.picture is not none { sampler.skip_to_frame(frame_shown) }
  }

  if options.picture is some(file) { keep_picture(file.path(), sampler) } else { 0 }
}

fn print_rest(sampler: Sampler, rest: Rest, is_chart: Bool, palette: ColorSupport) {
  if is_chart {
    Console.print(chart.lines(sampler, rest).join("\n"))
  } else {
    in_turn.print_frame(sampler, palette)
  }
}

fn keep_picture(path: Path, sampler: Sampler) -> u8 {
  // A run whose output is lost doesn't end with 0, so it mustn't leave a picture.
  if Stdout.flush() is :failed(reason) {
    return io.report(101, "iceberg: output was lost: {reason}")
  }

  keepsake.save(path, png.encode(embroidery.paint(sampler))) catch e {
    late_report.print(e, sampler)
    return 1
  }

  0
}
