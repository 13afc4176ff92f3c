// The command line, and what it comes to on this terminal.
import cli
import terminal
import ./hoop { HoopSize }
import ./player { Display }
import ./sampler { Rest, last_rest }
import ./signature { Name, name_rule, read_name }
import ./window { Window, largest_hoop }

type Speed = Int where 1 <= it <= 1000

// An iceberg in cross-stitch melts and rolls over, keeping every old waterline as a seam.
pub data Options {
  seed: u32?,          // which sampler to stitch (default: any)
  size: HoopSize?,     // the hoop's height in rows (default: as large as fits)
  speed: Speed = 12,   // frames a second on a terminal
  last: Bool,          // print only the last frame
  rest: Rest?,         // print only the frame that ends this rest
  chart: Bool,         // print a counted chart of that rest, or else of the last
  picture: cli.File?,  // save the frame that it ends on as a PNG, in a new file
  name: cli.AnyText?,  // sign the last frame with a name of up to 18 characters
  color: Bool,         // use full color, even in a file or a pipe
} where not (last and rest is not none), "--rest can't be used with --last"

Options is cli.Cli {
  seed as "--seed N",
  size as "--size ROWS",
  speed as "--speed FPS",
  rest as "--rest N",
  picture as "--picture FILE",
  name as "--name TEXT"
}

// The one rest to print, or none if the sampler is to be played.
pub fn Options.chosen_rest(self) -> Rest? {
  @rest else if @last or @chart { last_rest } else { none }
}

// The name to sew, or none if the sampler isn't to be signed.
pub fn Options.name_to_sew(self) -> Name? {
  typed = try @name
  letters = read_name(typed.text()) else fail cli.invalid("iceberg", "--name must be {name_rule}")
  letters
}

// The hoop for a file or a pipe, which is the largest that fits in 80 columns.
const usual_size = 34

// A window that holds no hoop gets the smallest.
pub fn Options.hoop_size(self, window: Window?) -> HoopSize {
  largest = if window is some((columns, rows)) { largest_hoop(columns, rows) } else { usual_size }
  @size else largest else 21
}

pub fn Options.display(self, window: Window?) -> Display {
  palette = terminal.palette(:output)
  Display {
    palette: if @color { :true_color } else { palette },
    is_in_place: window is not none and palette != :plain and @chosen_rest() is none,
    frame_time: if Terminal.is_terminal(:output) { 1s / @speed } else { 0s },
  }
}
