import cli
import colors { ColorSupport }
import io
import ./chart
import ./embroidery
import ./hoop { Hoop }
import ./in_place { InPlace }
import ./in_turn { InTurn }
import ./keepsake
import ./late_report
import ./options { Options }
import ./plan { NoPlan }
import ./player { Display }
import ./png
import ./sampler { Rest, Sampler }
import ./signing { NoRoom }
import ./text_frame
import ./window { is_too_small, measure, room_needed }

// Every frame is either printed in turn, or drawn where a claim keeps it out of a small window.
claim never uses text_frame.lines except [in_turn.print_frame, InPlace.draw]
claim never uses in_turn.print_frame except [InTurn.show, print_rest]

// Only `save_new` can leave a file, and it never replaces one. The other save is just a trial.
claim never uses files except [files.read, io.save_with, io.save_new]

fn main() -> u8 {
  claim io.save_with never returned _
  claim io.save_new.calls.size <= 1

  // A run that has saved a picture ends with 0.
  claim if keepsake.save returned _ { result == 0 }

  options = cli.read<Options>("iceberg") catch e { return cli.report(e) }
  sampler = show_sampler(options) catch e {
    return match e {
      cli.Error(mistake) => cli.report(mistake)
      TooSmall { columns, rows } => io.report(
        2,
        "iceberg: the hoop needs a terminal of {columns} columns and {rows} rows, or --last",
      )
      NoPlan(_) => io.report(1, "iceberg: no berg would roll five times, so try another --seed")
      NoRoom(_) =>
        io.report(1, "iceberg: the berg leaves no room for that --name, so try a shorter one")
      io.Error(failure) => io.report(1, "iceberg: {failure}")
    }
  }

  if options.picture is some(file) { keep_picture(file.path(), sampler) } else { 0 }
}

// The window that the hoop would need.
type TooSmall { columns: Int, rows: Int }

// Returns the sampler for its picture. Planning is slow, so whatever can be refused without a plan
// is refused first.
fn show_sampler(options: Options) -> Sampler {
  name = options.name_to_sew()
  window = measure()
  (size, display) = (options.hoop_size(window), options.display(window))
  if display.is_in_place and is_too_small(window, size) {
    (columns, rows) = room_needed(size)
    fail TooSmall { columns, rows }
  }

  if options.picture is some(file) { keepsake.check(file.path()) }

  var sampler = Sampler(Hoop { size }, options.seed else u32(Random.below(10_000)))
  if name is some(letters) { signing.sign(edit sampler, letters) }
  present(edit sampler, options, display)
  sampler
}

// Plays the sampler, or prints one rest. If there's to be a picture, the sampler is left at the
// frame that last showed.
fn present(edit sampler: Sampler, options: Options, display: Display) {
  if options.chosen_rest() is some(rest) {
    print_rest(edit sampler, rest, options.chart, display.palette)
    return
  }

  // The player takes a copy, and may go on to a frame that there was never room for.
  frame_shown = player.run(sampler, display)
  if options.picture is not none { sampler.skip_to_frame(frame_shown) }
}

fn print_rest(edit sampler: Sampler, rest: Rest, as_chart: Bool, palette: ColorSupport) {
  sampler.skip_to_rest(rest)
  if as_chart {
    Console.print(chart.lines(sampler, rest).join("\n"))
  } else {
    in_turn.print_frame(sampler, palette)
  }
}

fn keep_picture(path: Path, sampler: Sampler) -> u8 {
  // A run whose output is lost doesn't end with 0, so it mustn't leave a picture.
  if Stdout.flush() is :failed(reason) {
    return io.report(101, "iceberg: output was lost: {reason}")
  }

  keepsake.save(path, png.encode(embroidery.paint(sampler))) catch e {
    late_report.print(e, sampler)
    return 1
  }

  0
}
